// The keyboard shortcuts.
import widgets/shortcuts { Command }
import ./rules/people { Stall }
import ./state/game
import ./state/offer
import ./state/walking

pub type Shortcut = left | right | wait | swap | cancel

pub live commands: List<Command<Shortcut>> = [
  Command { id: Shortcut.left, label: "Step left", keys: "left" },
  Command { id: Shortcut.right, label: "Step right", keys: "right" },
  Command { id: Shortcut.wait, label: "Wait, or stop waiting", keys: "w" },
  Command { id: Shortcut.swap, label: "Make the swap", keys: "s" },
  Command { id: Shortcut.cancel, label: "Cancel a circle", keys: "c" },
]

var listener = shortcuts.Listener()

pub fn press(event: KeyEvent) {
  // A key that's held down would use up the whole day in a couple of seconds.
  if event.repeat or game.market.is_closed() { return }
  match @listener.press(event, @commands) else return {
    :left => step_by(-1)
    :right => step_by(1)
    :wait => walking.toggle_waiting()
    :swap => offer.make()
    :cancel => game.cancel_circle()
  }
}

fn step_by(offset: Int) {
  next = Stall.all.get(Int(game.market.runner_at) + offset) else return
  if game.market.stalls.has(next) { walking.walk_to(next) }
}
