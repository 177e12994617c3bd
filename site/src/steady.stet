// The pause. A hand that shakes often presses twice, and the second press would land on whatever
// has taken the first one's place: an Undo, the next row, a form's button or a dialog's. So those
// rest for a moment after a press. The whole page shares one pause.
action rest() {
  restart if running

  await sleep(1s)
}

// A form that waits for the pause asks this before it sends anything.
pub fn is_resting() -> Bool { rest.running }

// Rests after the press, and again after its reply. The screen may change then, even if it's a
// refusal. This doesn't itself wait for a pause that's under way.
pub fn rest_around<E>(press: fn() fails E) {
  rest()
  await press() catch refusal {
    rest()
    fail refusal
  }

  rest()
}

// A button that's ignored during the pause, and starts another.
pub view SteadyButton(children: view(), on.press, ...button) {
  <button ... on.click={if not is_resting() { await rest_around(() => await on.press()) }}>
    children()
  </button>
}
