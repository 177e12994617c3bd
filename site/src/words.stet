// The words that several screens use. Each screen keeps the rest of its own in a table like this
// one, and site/catalogs/ translates them all.
import locale
import messages
import ../../src/detail { Backer }
import ../../src/problem { Part }
import ../../src/roles { Role }

table Say                  | text: Literal? {
  front_wheels             | `Front wheels`
  rear_wheels              | `Rear wheels`
  brakes                   | `Brakes`
  seat                     | `Seat and back`
  footrests                | `Footrests`
  frame                    | `Frame`
  other                    | `Something else`
  backers(count: Int)      | `{count, plural, =0 {No backers} one {# backer} other {# backers}}`
  you(name: Text)          | `{name} (you)`
  former_rider(name: Text) | `{name} (no longer a rider)`
  newcomer                 | `Waiting to be confirmed`
  rider                    | `Rider`
  mechanic                 | `Mechanic`
  coordinator              | `Coordinator`
}

Say is translated

pub fn part_name(part: Part) -> Text {
  say(match part {
    :front_wheels => :front_wheels
    :rear_wheels => :rear_wheels
    :brakes => :brakes
    :seat => :seat
    :footrests => :footrests
    :frame => :frame
    :other => :other
  })
}

pub fn backers(count: Int) -> Text { say(:backers(count)) }

pub fn former_rider(name: Str) -> Text { say(:former_rider(name)) }

pub fn backer_name(backer: Backer) -> Text {
  if not backer.is_rider { return former_rider(backer.name) }
  if backer.is_me { say(:you(backer.name)) } else { backer.name }
}

pub fn day(at: Moment) -> Text { locale.moment_date(at, :long) }

pub fn role_name(role: Role) -> Text {
  say(match role {
    :newcomer => :newcomer
    :rider => :rider
    :mechanic => :mechanic
    :coordinator => :coordinator
  })
}
