// What the others are waiting for this person to do, at the top of the first screen.
import messages
import ../../src/board { Board }
import ../../src/marks { Fitted }
import ../../src/summary { Subject }
import ./chair { Chair }
import ./fitted { FittedBy }

table Say         | text: Literal? {
  verdict_missing | `Your verdict is missing`
  reached_yet     | `Has the remedy reached you yet?`
  you_asked       | `Your request is open`
  answer          | `Answer`
  on_your_bench   | `On your bench`
  give_verdict    | `Give my verdict`
  describe        | `Describe a remedy`
}

Say is translated

pub view YourTurn(board: Board) {
  for trial in board.on_trial key trial.summary.subject.id {
    ballot = trial.ballot else continue
    if ballot.given is some(:worked | :failed) { continue }
    <Prompt
      subject={trial.summary.subject}
      reason={say(if ballot.given is none { :verdict_missing } else { :reached_yet })}
      button={say(:give_verdict)}
      fitted={trial.fitted}
    />
  }
  for request in board.my_requests key request.subject.id {
    <Prompt
      subject={request.subject}
      reason={say(:you_asked)}
      button={say(:answer)}
      fitted={request.fitted}
    />
  }
  for work in board.on_bench key work.summary.subject.id {
    if not work.is_mine { continue }
    <Prompt subject={work.summary.subject} reason={say(:on_your_bench)} button={say(:describe)}/>
  }
}

view Prompt(subject: Subject, reason: Text, button: Text, fitted: Fitted? = none) {
  <div class="prompt">
    <Chair part={subject.details.part}/>
    <p>
      <strong>{reason}</strong><span><bdi>{subject.details.title}</bdi></span>
      if fitted is some(mark) { <FittedBy fitted={mark}/> }
    </p>
    <a class="button" href="/problems/{subject.id}" aria-label="{button}: {subject.details.title}">
      {button}
    </a>
  </div>
}
