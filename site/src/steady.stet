// A hand that shakes often presses twice. The second press would land on Undo, or on whichever row
// has moved into this one's place, so the buttons in a list rest for a moment after one.
pub action rest() {
  restart if running

  await sleep(1s)
}

pub view SteadyButton(children: view(), on.press, ...button) {
  <button
    ...
    on.click={
      if rest.running { return }
      rest()  // The row may go before the reply comes.
      await on.press()
      rest()
    }
  >
    children()
  </button>
}
