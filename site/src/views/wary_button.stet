// A button that can start a day, in place of the one that's being played.

// It may appear under a pointer that's still pressing something else, so it takes no presses until
// `pause` has passed.
pub view WaryButton(pause: Duration, children: view(), ...button) {
  var is_ready = false

  task get_ready {
    await sleep(pause)
    @is_ready = true
  }

  <button disabled={not @is_ready} ...>children()</button>
}
