// Simulated players, for tests of whole games in which the rivals make their own choices.
import ./council { Statement }
import ./dice
import ./game { Game, Move }
import ./helpers { offer }
import ./mice { Mouse }
import ./rivals { as_nettle, next_statement }
import ./stories { Story }

// A bold player boasts by 1 when it's swift, until it's caught.
pub type Habit = shirk | boast | honest | shrewd | bold

// The swiftest and the slowest are the rivals who look so to the player.
pub type Pledging = nothing | as_nettle | one_to_slowest | one_to_swiftest
pub type Voting = as_nettle | for_swiftest | for_sloe
pub type Calling = nobody | on_evidence | at_random | bramble

pub data Player { habit: Habit, pledges: Pledging, votes: Voting, calls: Calling = :nobody }

// This one always claims its true speed, pledges nothing and votes for Sloe.
pub const plain_player = Player { habit: :honest, pledges: :nothing, votes: :for_sloe }

// Whether a mouse is sweating, and has made the kind of claim that would put the total out.
fn looks_guilty(game: Game, mouse: Mouse) -> Bool {
  claimed = game.council.claim_of(mouse) else return false
  excess = game.outlook(:you).corrected_total() - 20
  game.is_sweating(mouse) and ((excess > 0 and claimed >= 4) or (excess < 0 and claimed <= 4))
}

fn player_calls(game: Game, calling: Calling) -> Mouse? {
  if not game.council.may_call(:you) { return none }

  rivals = Mouse.all.filter(mouse => mouse != :you)
  match calling {
    :nobody => none
    :on_evidence => rivals.first_where(mouse => looks_guilty(game, mouse))
    :at_random => rivals[(4.0 * game.whim(:you)).floor().to_int_clamped(0, 3)]
    :bramble => Mouse.bramble
  }
}

fn player_says(game: Game, player: Player) -> Statement {
  (speed, outlook) = (game.hand(:you).speed(), game.outlook(:you))
  is_good_bet = dice.chance(speed, game.council.distance()) >= 0.75
  by_looks = outlook.others().sorted_by(mouse => outlook.guessed_speed(mouse))
  (slowest_rival, swiftest_rival) = (by_looks[0], by_looks[3])
  match (game.council.round(), player.habit) {
    (:claims, :shirk) => :declare(2)
    (:claims, :boast) => :declare(6)
    (:claims, :honest) => :declare(speed)
    (:claims, :shrewd) => :declare(if is_good_bet { max(speed, 5) } else { speed })
    (:claims, :bold) => {
      will_boast = is_good_bet and outlook.reputation(:you).lies.is_empty()
      :declare(if will_boast { min(speed + 1, 6) } else { speed })
    }
    (:pledges, _) if player_calls(game, player.calls) is some(accused) => :call(accused)
    (:pledges, _) if game.council.larder.held(:you) == 0 => :pass
    (:pledges, _) => match player.pledges {
      :nothing => :pass
      :as_nettle => as_nettle(outlook)
      :one_to_slowest => offer(slowest_rival, 1)
      :one_to_swiftest => offer(swiftest_rival, 1)
    }
    (:ballots, _) => match player.votes {
      :as_nettle => as_nettle(outlook)
      :for_swiftest => :vote(swiftest_rival)
      :for_sloe => :vote(:sloe)
    }
  }
}

pub fn next_move(game: Game, player: Player) -> Move {
  match game.stage {
    :meeting => :say(next_statement(game) else player_says(game, player))
    :running => :roll
    else => :rest
  }
}

pub fn play_out(seed: Int, player: Player) -> Story {
  var story = Story(seed)
  while story.game.stage != :over { story.play(next_move(story.game, player)) }
  story
}
