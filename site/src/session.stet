// The game that's being played, and the only ways to change it.
import storage
import ./cues
import ./game { Move }
import ./save { Save, is_readable }
import ./sound
import ./tabs

const save_key = "who-bells-the-cat"

// Only `:unsent` outlasts a browser that's killed. Earlier versions saved in `:local`, and a game
// there stands in until this one has saved something.
live earlier = storage.slot(save_key, Save {})
live saved = storage.slot(save_key, @earlier.value, area: :unsent)

// The save's text, if it can't be read. The slots then hold some other game, which mustn't show.
pub var unreadable: Text? = find_unreadable()
live other_tabs = storage.watch(save_key, on.outside_change: look_again())
pub live playing = if @unreadable is none { @saved.value } else { Save {} }

// An unreadable text that the player has given up, but that's still there since storage is full.
var given_up_text: Text? = none

fn find_unreadable() -> Text? {
  text = try (Storage.get(:unsent, save_key) else Storage.get(:local, save_key))
  if is_readable(text) { none } else { text }
}

fn look_again() {
  found = find_unreadable()
  if found != @given_up_text { @given_up_text = none }
  @unreadable = if @given_up_text is none { found } else { none }
}

// The seed tells one game from another.
pub live seed = @playing.seed
pub live has_begun = @seed is not none
pub live current = @playing.replay()

// `given_up` is the seed of the game that the player has chosen to leave, if there is one.
pub fn begin(given_up: Int?) {
  sound.allow()
  store(:begin(fresh_seed(), given_up, @playing))
}

// Begins a game in place of a save that can't be read, if its text is still `given_up`.
pub fn replace_unreadable(given_up: Str) {
  sound.allow()
  store(:replace(fresh_seed(), given_up))
}

fn fresh_seed() -> Int { Random.below(1_000_000_000) }

// Makes a move that the player has chosen.
pub fn play(move: Move) {
  sound.allow()
  record(move)
}

// Makes a move that no click asked for, and so can't ask the browser for sound.
pub fn record(move: Move) { store(:add(move, @playing)) }

// A change carries what the tab had seen when it was chosen, since the save may have moved on.
type Change =
  | begin(seed: Int, given_up: Int?, seen: Save)
  | replace(seed: Int, given_up: Text)
  | add(move: Move, seen: Save)

action store(change: Change) {
  queue if running

  await tabs.write_in_turn(save_key, () => apply(change))

  // What was put back may be a newer version's.
  look_again()
}

fn apply(change: Change) {
  look_again()
  match change {
    :replace(fresh, given_up) => if @unreadable == given_up {
      @saved.set(Save { seed: fresh })
      if @saved.has_failed { @given_up_text = given_up }
      look_again()
    }
    _ if @unreadable is not none => {}
    :begin(fresh, given_up, seen) => @saved.change(it => it.begin(fresh, given_up, seen))
    :add(move, seen) => {
      @saved.change(it => it.add(move, seen))
      sound.play(cues.for_move(move, @current))
    }
  }
}
