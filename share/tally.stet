// Counting a remedy's verdicts, and what the count decides.

pub type Outcome = undecided | solved | failed

// Each of a remedy's backers is in one of these counts.
pub data Tally { worked: Size, failed: Size, not_reached: Size, missing: Size }

pub fn Tally.backers(self) -> Int { @worked + @failed + @not_reached + @missing }

// The fewest backers who make two-thirds.
pub fn Tally.needed(self) -> Int {
  claim 3 * result >= 2 * @backers() and 3 * (result - 1) < 2 * @backers()

  (2 * @backers()).ceil_div(3)
}

// How many more backers would have to say that the remedy failed, for it to have failed.
pub fn Tally.failures_to_go(self) -> Int {
  claim 3 * (@failed + result) > @backers() and 3 * (@failed + result - 1) <= @backers()

  @backers() - @needed() + 1 - @failed
}

pub fn Tally.outcome(self) -> Outcome {
  spec everyone = @worked + @failed + @not_reached + @missing
  claim (result is :solved) == (everyone > 0 and 3 * @worked >= 2 * everyone)
  claim (result is :failed) == (3 * @failed > everyone)

  // A problem is never closed over the heads of those who still have it.
  claim if result is :solved { @worked > @failed + @not_reached + @missing }

  // A remedy is never dropped while those who haven't tried it could still carry it.
  claim if result is :failed { 3 * (@worked + @not_reached + @missing) < 2 * everyone }

  // Once everyone has tried it and said so, nobody is left waiting.
  claim if everyone > 0 and @not_reached + @missing == 0 { result is not :undecided }

  if @worked > 0 and @worked >= @needed() { return :solved }
  if @backers() - @failed < @needed() { :failed } else { :undecided }
}
