// A problem that riders share.

// A form shows the message that follows each `where`.
pub type Title = Text
  where not it.is_blank() and it.char_count() <= 100,
    "Say what goes wrong, in up to 100 characters."

pub type Story = Text where it.char_count() <= 2_000, "Keep this to 2,000 characters."

pub type Part = front_wheels | rear_wheels | brakes | seat | footrests | frame | other

// What a problem's author wrote, which is what the other riders back.
pub data Details { part: Part, title: Title, story: Story = "" }

pub data Problem { author_id: Text, posted_at: Moment, details: Details, backers: Set<Text> }

// Posting a problem backs it.
pub fn Problem.new(author_id: Str, details: Details, now: Moment) -> Problem {
  var backers = Set<Text>()
  backers.add(author_id)
  Problem { author_id, posted_at: now, details, backers }
}
