// A few quiet sounds, which are made on the spot.
import browser
import storage
import ./game { Game }
import ./rules/showdown { total_gain }
import ./rules/steps { Step }

type Cue = card | chips | win | loss

live muted = storage.slot("one-card-short-muted", false)
pub live is_muted = @muted.value

// A browser allows sound only after a click or a key press, so this is made for the first cue.
var audio: AudioContext? = none

pub fn toggle() { @muted.set(not @is_muted) }

// The notes are in hertz, and the times in seconds.
data Tune { notes: List<F64>, spacing: F64, fade: F64 }

fn tune_for(cue: Cue) -> Tune {
  match cue {
    :card => Tune { notes: [330.0, 247.0], spacing: 0.03, fade: 0.07 }
    :chips => Tune { notes: [2100.0, 2640.0, 2350.0], spacing: 0.05, fade: 0.04 }
    :win => Tune { notes: [392.0, 493.9, 587.3, 784.0], spacing: 0.09, fade: 0.6 }
    :loss => Tune { notes: [293.7, 233.1, 196.0], spacing: 0.15, fade: 0.5 }
  }
}

fn cue_after(step: Step, game: Game) -> Cue {
  if game.hand.outcomes() is some(outcomes) {
    return if total_gain(outcomes) < 0 { :loss } else { :win }
  }

  if step is :bet(_) | :answer(_) { :chips } else { :card }
}

pub fn play_after(step: Step, game: Game) {
  if @is_muted { return }
  if @audio is none and window.supports("AudioContext") { @audio = AudioContext() }
  context = @audio else return
  tune = tune_for(cue_after(step, game))
  for i, note in tune.notes {
    strike(context, note, context.current_time + F64(i) * tune.spacing, tune.fade)
  }
}

fn strike(context: AudioContext, frequency: F64, start: F64, fade: F64) {
  tone = OscillatorNode(context, frequency: frequency, type: :triangle)
  volume = GainNode(context)
  volume.gain.set_value_at_time(0.08, start)
  volume.gain.exponential_ramp_to_value_at_time(0.001, start + fade)
  tone.connect(volume)
  volume.connect(context.destination)
  tone.start(start)
  tone.stop(start + fade)
}
