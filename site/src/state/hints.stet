// This tab's Hints switch.
import storage
import ./game

// How it was left, or none if it hasn't been pressed since the day or the week was started.
live switch = storage.slot<Bool?>("tab-hints", none, area: :session)

pub live are_on = @switch.value else (game.stint.is_week or game.day == :monday)

pub fn toggle() { @switch.set(not @are_on) }

pub fn reset() { @switch.set(none) }
