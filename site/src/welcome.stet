// What someone sees before they can take part.
import icons { Icon }
import messages
import ../../share/tally { Tally }
import ../../src/account
import ./chair { Chair }
import ./sign_in { SignInForm }
import ./wheel { Wheel }

table Say        | text: Literal? {
  heading        | `Riders say when it's fixed`
  lead           | `You know your wheelchair best. So you choose what the workshop works on, and you decide when it's done.`
  back           | `Back the problems that you share`
  back_detail    | `Front wheels that jam with sand, brakes that slip, a seat that sags.`
  repair         | `Mechanics take the most backed`
  repair_detail  | `They work out a remedy, and offer it to everyone who backed the problem.`
  judge          | `You say whether it worked`
  judge_detail   | `It's solved only when two-thirds of its backers agree. Mechanics can't close it.`
  waiting        | `You've joined`
  waiting_detail | `The workshop's coordinator confirms each rider, so that every vote is a real one. Tell the workshop that you've joined, and this page will open when they've confirmed you.`
  your_account   | `Your account`
  sign_out       | `Sign out`
}

Say is translated

const example = Tally { worked: 4, failed: 0, not_reached: 1, missing: 1 }

pub view Welcome() {
  <main class="flow">
    <div class="welcome">
      <hgroup><h1>{say(:heading)}</h1><p>{say(:lead)}</p></hgroup>
      <div class="door"><SignInForm/></div>
      <ol>
        <Step title={say(:back)} detail={say(:back_detail)}><Chair part={:front_wheels}/></Step>
        <Step title={say(:repair)} detail={say(:repair_detail)}>
          <Icon name={icons.wrench} class="tool"/>
        </Step>
        <Step title={say(:judge)} detail={say(:judge_detail)}><Wheel tally={example}/></Step>
      </ol>
    </div>
  </main>
}

view Step(title: Text, detail: Text, children: view()) {
  <li>
    <div class="picture" aria-hidden="true">children()</div>
    <div><h2>{title}</h2><p class="muted">{detail}</p></div>
  </li>
}

pub view Waiting() {
  <main class="flow narrow">
    <div class="card stack">
      <div class="picture"><Icon name={icons.hourglass} class="tool"/></div>
      <h1>{say(:waiting)}</h1>
      <p>{say(:waiting_detail)}</p>
      <div class="row">
        <a class="button" href="/account">{say(:your_account)}</a>
        <button class="ghost" on.click={Server.sign_out("/")}>{say(:sign_out)}</button>
      </div>
    </div>
  </main>
}
