// The words that several screens use. Each screen keeps the rest of its own in a table like this
// one, and site/catalogs/ translates them all.
import icons
import locale
import messages
import ../../src/detail { Backer }
import ../../src/need { Answer }
import ../../src/problem { Part }
import ../../src/remedy { Verdict }
import ../../src/roles { Role }

table Say                  | text: Literal? {
  front_wheels             | `Front wheels`
  rear_wheels              | `Rear wheels`
  brakes                   | `Brakes`
  seat                     | `Seat and back`
  footrests                | `Footrests`
  frame                    | `Frame`
  other                    | `Something else`
  backers(count: Int)      | `{count, plural, =0 {No backers} one {# backer} other {# backers}}`
  you(name: Text)          | `{name} (you)`
  former_rider(name: Text) | `{name} (no longer a rider)`
  worked                   | `It worked`
  failed                   | `It failed`
  not_reached              | `It hasn't reached them`
  missing                  | `Verdict missing`
  unanswered               | `No answer yet`
  not_needed               | `They no longer need it`
  newcomer                 | `Waiting to be confirmed`
  rider                    | `Rider`
  mechanic                 | `Mechanic`
  coordinator              | `Coordinator`
}

Say is translated

pub fn part_name(part: Part) -> Text {
  say(match part {
    :front_wheels => :front_wheels
    :rear_wheels => :rear_wheels
    :brakes => :brakes
    :seat => :seat
    :footrests => :footrests
    :frame => :frame
    :other => :other
  })
}

pub fn backers(count: Int) -> Text { say(:backers(count)) }

pub fn former_rider(name: Str) -> Text { say(:former_rider(name)) }

pub fn backer_name(backer: Backer) -> Text {
  if not backer.is_rider { return former_rider(backer.name) }
  if backer.is_me { say(:you(backer.name)) } else { backer.name }
}

pub fn day(at: Moment) -> Text { locale.moment_date(at, :long) }

pub fn verdict_name(verdict: Verdict?) -> Text {
  say(match verdict {
    some(:worked) => :worked
    some(:failed) => :failed
    some(:not_reached) => :not_reached
    none => :missing
  })
}

pub fn verdict_icon(verdict: Verdict?) -> icons.Drawing {
  match verdict {
    some(:worked) => icons.circle_check
    some(:failed) => icons.circle_x
    some(:not_reached) => icons.truck
    none => icons.circle_dashed
  }
}

// The verdict that's worded and drawn like this answer, if there is one.
pub table as_verdict(answer: Answer) -> Verdict? {
  :worked      => :worked
  :failed      => :failed
  :not_reached => :not_reached
  :not_needed  => none
}

pub fn answer_name(answer: Answer?) -> Text {
  verdict = as_verdict(answer else return say(:unanswered)) else return say(:not_needed)
  verdict_name(verdict)
}

pub fn answer_icon(answer: Answer?) -> icons.Drawing {
  given = answer else return verdict_icon(none)
  if given is :not_needed { icons.circle_minus } else { verdict_icon(as_verdict(given)) }
}

pub fn role_name(role: Role) -> Text {
  say(match role {
    :newcomer => :newcomer
    :rider => :rider
    :mechanic => :mechanic
    :coordinator => :coordinator
  })
}
