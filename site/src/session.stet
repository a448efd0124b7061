// The game that's being played, and the only ways to change it.
import ./cues
import ./game { Move }
import ./save { Save }
import ./save_slot { save_key }
import ./sound
import ./tabs

live slot = save_slot.guarded()

// The save's text, if it can't be read. There's then no game.
pub live unreadable = @slot.unreadable
pub live playing = @slot.value

// The seed tells one game from another.
pub live seed = @playing.seed
pub live has_begun = @seed is not none
pub live current = @playing.replay()

// Begins a game. `agreed_seed` is that of the one which the player has agreed to leave, if any.
pub fn begin(agreed_seed: Int?) {
  sound.allow()
  store(:begin(fresh_seed(), @playing.if_of_game(agreed_seed)))
}

// Begins a game in place of a save that can't be read, if its text is still the one that the player
// agreed to replace.
pub fn replace_unreadable(agreed_text: Str) {
  sound.allow()
  store(:replace(fresh_seed(), agreed_text))
}

fn fresh_seed() -> Int { Random.below(1_000_000_000) }

// Makes a move that the player has chosen.
pub fn play(move: Move) {
  sound.allow()
  record(move)
}

// Makes a move that no click asked for, and so can't ask the browser for sound.
pub fn record(move: Move) { store(:add(move, @playing)) }

// A change carries what the tab had seen when it was chosen, since the save may have moved on.
type Change =
  | begin(seed: Int, abandoned: Save?)
  | replace(seed: Int, agreed_text: Text)
  | add(move: Move, seen: Save)

action store(change: Change) {
  queue if running

  await tabs.write_in_turn(save_key, () => apply(change))

  // What was put back may be a newer version's.
  @slot.look_again()
}

fn apply(change: Change) {
  match change {
    :begin(fresh, abandoned) => _ = @slot.change(it => it.begin(fresh, abandoned))
    :replace(fresh, agreed_text) => @slot.replace_unreadable(agreed_text, Save { seed: fresh })
    :add(move, seen) => if @slot.change(it => it.add(move, seen)) {
      sound.play(cues.for_move(move, @current))
    }
  }
}
