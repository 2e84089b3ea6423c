// The chime for each move, made with Web Audio.
import browser
import storage
import ../rules/market { Market }
import ../rules/move { Move }

type Cue = clink | sale | call | walkout | wipe | closing_bell

live muted = storage.slot("muted", false)
pub live is_on = not @muted.value

// A browser allows sound only after a click or a key press, so this is made for the first chime.
var audio: AudioContext? = none

pub fn toggle() { @muted.set(not @muted.value) }

// Several things can happen in one move, and only the most important is heard.
fn cue_for(move: Move, before: Market, after: Market) -> Cue? {
  if after.is_closed() { return :closing_bell }
  if after.gave_up_count() > before.gave_up_count() { return :walkout }
  if after.waiting().size > before.waiting().size { return :call }
  if after.served_count() > before.served_count() { return :sale }
  match move {
    :swap(_) => :clink
    :cancel_circle | :pay_with_iou(_) => :wipe
    :step(_) => none
  }
}

fn pitches_of(cue: Cue) -> List<F64> {
  match cue {
    :clink => [2093.0, 2637.0]
    :sale => [784.0, 1047.0, 1319.0]
    :call => [659.0, 523.0]
    :walkout => [262.0, 233.0, 196.0]
    :wipe => [523.0, 587.0, 659.0, 784.0]
    :closing_bell => [1047.0, 784.0, 1047.0, 784.0, 1047.0, 523.0]
  }
}

pub fn announce(move: Move, before: Market, after: Market) {
  if not @is_on { return }
  cue = cue_for(move, before, after) else return
  if @audio is none and window.supports("AudioContext") { @audio = AudioContext() }
  context = @audio else return
  for i, pitch in pitches_of(cue) { ring(context, pitch, context.current_time + 0.08 * F64(i)) }
}

fn ring(context: AudioContext, pitch: F64, start: F64) {
  tone = OscillatorNode(context, frequency: pitch, type: :triangle)
  volume = GainNode(context)
  volume.gain.set_value_at_time(0.06, start)
  volume.gain.exponential_ramp_to_value_at_time(0.001, start + 0.4)
  tone.connect(volume)
  volume.connect(context.destination)
  tone.start(start)
  tone.stop(start + 0.4)
}
