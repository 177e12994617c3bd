// The words that several screens use. Each screen keeps the rest of its own in a table like this
// one, and site/catalogs/ translates them all.
import locale
import messages
import ../../src/detail { Backer }
import ../../src/problem { Part }

table Say             | text: Literal? {
  front_wheels        | `Front wheels`
  rear_wheels         | `Rear wheels`
  brakes              | `Brakes`
  seat                | `Seat and back`
  footrests           | `Footrests`
  frame               | `Frame`
  other               | `Something else`
  backers(count: Int) | `{count, plural, =0 {No backers} one {# backer} other {# backers}}`
  you(name: Text)     | `{name} (you)`
}

Say is translated

pub fn part_name(part: Part) -> Text {
  say(match part {
    :front_wheels => :front_wheels
    :rear_wheels => :rear_wheels
    :brakes => :brakes
    :seat => :seat
    :footrests => :footrests
    :frame => :frame
    :other => :other
  })
}

pub fn backers(count: Int) -> Text { say(:backers(count)) }

pub fn backer_name(backer: Backer) -> Text {
  if backer.is_me { say(:you(backer.name)) } else { backer.name }
}

pub fn day(at: Moment) -> Text { locale.moment_date(at, :long) }
