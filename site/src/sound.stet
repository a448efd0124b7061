// Plays notes through Web Audio.
import browser
import storage
import ./cues { Note }

live muted = storage.slot("who-bells-the-cat-muted", false)
pub live is_muted = @muted.value

var audio: AudioContext? = none

pub fn toggle() {
  allow()
  @muted.set(not @is_muted)
}

// A browser allows sound only after a click, so the page is silent until one calls this.
pub fn allow() {
  if @audio is none and window.supports("AudioContext") { @audio = AudioContext() }
}

pub fn play(notes: [Note]) {
  context = @audio else return
  if @is_muted { return }
  for note in notes { schedule(context, note) }
}

fn schedule(context: AudioContext, note: Note) {
  start = context.current_time + note.start
  end = start + note.length

  tone = OscillatorNode(context, type: if note.is_harsh { :sawtooth } else { :triangle })
  tone.frequency.set_value_at_time(note.from, start)
  tone.frequency.exponential_ramp_to_value_at_time(note.to, end)

  volume = GainNode(context)
  volume.gain.set_value_at_time(0.08, start)
  volume.gain.exponential_ramp_to_value_at_time(0.001, end)

  tone.connect(volume)
  volume.connect(context.destination)
  tone.start(start)
  tone.stop(end)
}
