// A remedy's verdicts, drawn as a wheel with one piece of tire for each backer. "It worked" fills
// it clockwise from the top and "it failed" the other way, so the remedy is solved when the one
// reaches the two-thirds mark, and has failed when the other passes it.
import locale
import messages
import ../../share/tally { Tally }

table Say          | text: Literal? {
  described(worked: Int, backers: Int, needed: Int) | `{worked} of {backers} say that it worked. It takes {needed}.`
  of(backers: Int) | `of {backers}`
}

Say is translated

// In the order that they go round the wheel.
type Piece = worked | not_reached | missing | failed

fn pieces(tally: Tally) -> List<Piece> {
  List.filled(tally.worked, Piece.worked)
    + List.filled(tally.not_reached, Piece.not_reached)
    + List.filled(tally.missing, Piece.missing)
    + List.filled(tally.failed, Piece.failed)
}

pub view Wheel(tally: Tally) {
  live backers = tally.backers()
  live degrees = 360.0 / F64(max(@backers, 1))

  // The gaps narrow as the pieces do, so that a long list still makes a whole wheel.
  live gap = min(3.0, @degrees / 6.0)

  <div
    class="wheel"
    role="img"
    aria-label={say(:described(tally.worked, @backers, tally.needed()))}
  >
    <svg viewBox="-60 -60 120 120" aria-hidden="true">
      for i in 0..18 {
        <path class="spoke" d="M0 -25L7 -41" transform="rotate({i * 20})"/>
      }
      <circle class="hub" r="25"/>
      for i, piece in pieces(tally) key i {
        <circle
          class="tire {piece.name}"
          r="46"
          pathLength="360"
          stroke-dasharray="{@degrees - @gap} 360"
          transform="rotate({F64(i) * @degrees + @gap / 2.0 - 90.0})"
        />
      }
      <path
        class="mark"
        d="M0 -37V-54l-3 -5h6l-3 5"
        transform="rotate({F64(tally.needed()) * @degrees})"
      />
    </svg>
    <p><strong>{locale.number(tally.worked)}</strong><span>{say(:of(@backers))}</span></p>
  </div>
}
