// The clock that moves the rivals and the dice along, between the player's turns.
import ./rivals
import ./session

const speaking_time = 900ms
const rolling_time = 1200ms

// A call leaves two remarks and a hand of cards to read.
const call_time = 3s

// There's no suspense in the dice that are left once the runner has reached the cat.
const spare_die_time = 450ms

// It draws nothing. Any change to the save, by this tab or another, starts its wait afresh.
pub view Pacing() {
  live game = session.current

  task move_along {
    run while session.has_begun
    restart on session.playing

    if rivals.next_statement(@game) is some(statement) {
      await sleep(if @game.council.fresh_call() is none { speaking_time } else { call_time })
      session.record(:say(statement))
    } else if @game.stage == :running and not @game.rolled.is_empty() {
      await sleep(if @game.has_reached_cat() { spare_die_time } else { rolling_time })
      session.record(:roll)
    }
  }
}
