import browser
import storage
import ./cues { Cue, Note, notes_of }

live muted = storage.slot("two-baits-muted", false)
pub live is_on = not @muted.value

var audio: AudioContext? = none

pub fn switch() {
  @muted.set(@is_on)
  wake()
}

// A browser only allows sound after a click or a key press, so this is called from those.
pub action wake() {
  restart if running

  if not @is_on or not window.supports("AudioContext") { return }
  context = @audio else AudioContext()
  @audio = context
  await context.resume() catch _ { return }
}

pub fn play(cue: Cue) {
  // Notes that were sent to a sleeping context would all sound at once when it woke.
  if @is_on and @audio is some(context) and context.state == :running {
    for note in notes_of(cue) { play_note(context, note) }
  }
}

fn play_note(context: AudioContext, note: Note) {
  start = context.current_time + note.delay
  end = start + note.length
  tone = OscillatorNode(context, type: :triangle)
  tone.frequency.set_value_at_time(note.hertz, start)
  tone.frequency.exponential_ramp_to_value_at_time(note.hertz * note.bend, end)
  loudness = GainNode(context)
  loudness.gain.set_value_at_time(note.volume, start)
  loudness.gain.exponential_ramp_to_value_at_time(0.001, end)
  tone.connect(loudness)
  loudness.connect(context.destination)
  tone.start(start)
  tone.stop(end)
}
