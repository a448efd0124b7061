// The game that's being played, and the clock that moves it along between the player's turns.
import storage
import ./cues
import ./game { Move }
import ./rivals
import ./save { Save }
import ./sound
import ./tabs

const speaking_time = 900ms
const rolling_time = 1200ms

// A call leaves two remarks and a hand of cards to read.
const call_time = 3s

// There's no suspense in the dice that are left once the runner has reached the cat.
const spare_die_time = 450ms

const save_key = "who-bells-the-cat"

// Only `:unsent` outlasts a browser that's killed. Earlier versions saved in `:local`, and a game
// there stands in until this one has saved something.
live earlier = storage.slot(save_key, Save {})
live saved = storage.slot(save_key, @earlier.value, area: :unsent)

// The seed tells one game from another.
pub live seed = @saved.value.seed
pub live has_begun = @seed is not none
pub live current = @saved.value.replay()

// `given_up` is the seed of the game that the player has chosen to leave, if there is one.
pub fn begin(given_up: Int?) {
  sound.allow()
  store(:begin(Random.below(1_000_000_000), given_up))
}

// Makes a move that the player has chosen.
pub fn play(move: Move) {
  sound.allow()
  record(move)
}

fn record(move: Move) { store(:add(move, @saved.value)) }

// A change carries what the tab had seen when it was chosen, since the save may have moved on.
type Change = begin(seed: Int, given_up: Int?) | add(move: Move, seen: Save)

action store(change: Change) {
  queue if running

  await tabs.write_in_turn(save_key, () => apply(change))
}

fn apply(change: Change) {
  match change {
    :begin(fresh, given_up) => @saved.change(it => it.begin(fresh, given_up))
    :add(move, seen) => {
      @saved.change(it => it.add(move, seen))
      sound.play(cues.for_move(move, @current))
    }
  }
}

task move_along {
  run while @has_begun
  restart on @saved.value

  if rivals.next_statement(@current) is some(statement) {
    await sleep(if @current.council.fresh_call() is none { speaking_time } else { call_time })
    record(:say(statement))
  } else if @current.stage == :running and not @current.rolled.is_empty() {
    await sleep(if @current.has_reached_cat() { spare_die_time } else { rolling_time })
    record(:roll)
  }
}
