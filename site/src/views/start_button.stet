// A button that starts a day, in place of the one that's being played.
import ../game
import ../rules/week { Day }

// It may appear under a pointer that's still pressing something else, so it takes no presses until
// `pause` has passed.
pub view StartButton(day: Day, pause: Duration, children: view(), on.start, ...button) {
  var is_ready = false

  task get_ready {
    await sleep(pause)
    @is_ready = true
  }

  <button
    disabled={not @is_ready}
    on.click={
      game.start(day)
      on.start()
    }
    ...
  >
    children()
  </button>
}
