// Who marked a rider as fitted, and on what day.
import icons { Icon }
import locale
import messages
import ../../src/marks { Fitted }
import ./words

table Say                        | text: Literal? {
  today(name: Text)              | `Fitted by {name} today`
  earlier(name: Text, day: Text) | `Fitted by {name} on {day}`
}

Say is translated

pub view FittedBy(fitted: Fitted) {
  var now = Clock.now()
  live is_today = locale.local_date(fitted.at) == locale.local_date(@now)

  // A screen may be left open overnight.
  task keep_time {
    loop {
      await sleep(1m)
      @now = Clock.now()
    }
  }

  <span class="fitted">
    <Icon name={icons.wrench}/>
    {say(if @is_today { :today(fitted.by) } else { :earlier(fitted.by, words.day(fitted.at)) })}
  </span>
}
