// A hand that shakes often presses twice. The second press would land on Undo, or on whichever row
// has moved into this one's place, so the buttons in a list rest for a moment after one.
action rest() {
  restart if running

  await sleep(1s)
}

pub fn is_resting() -> Bool { rest.running }

// Rests after the press, and again after its reply. The rows may move then, even if it's a refusal.
pub fn rest_around<E>(press: fn() fails E) {
  rest()
  await press() catch refusal {
    rest()
    fail refusal
  }

  rest()
}

pub view SteadyButton(children: view(), on.press, ...button) {
  <button ... on.click={if not is_resting() { await rest_around(() => await on.press()) }}>
    children()
  </button>
}
