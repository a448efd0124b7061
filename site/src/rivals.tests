import ./council { Council }
import ./report { Report }
import ./helpers { meeting, no_pledges, offer, past_night }

type Habit = shirk | boast | honest | shrewd

fn player_says(game: Game, habit: Habit) -> Statement {
  speed = game.hand(:you).speed()
  outlook = Outlook { me: :you, speed, council: game.council, reports: game.reports }
  is_good_bet = dice.chance(speed, game.council.distance()) >= 0.75
  match (game.council.round(), habit) {
    (:claims, :shirk) => :declare(2)
    (:claims, :boast) => :declare(6)
    (:claims, :honest) => :declare(speed)
    (:claims, :shrewd) => :declare(if is_good_bet { max(speed, 5) } else { speed })
    (:pledges, :honest) | (:ballots, _) => decide(outlook, 1.0)
    (:pledges, _) => :pass
  }
}

fn play_out(seed: Int, habit: Habit) -> Game {
  var game = Game(seed)
  while game.stage != :over {
    expect game.play(match game.stage {
      :meeting => :say(next_statement(game) else player_says(game, habit))
      :running => :roll
      else => :rest
    })
  }

  game
}

test "rivals only make moves that are allowed, so every game ends" (seed: Int, habit: Habit) {
  expect play_out(seed, habit).is_decided()
}

test "the cat is a real threat, every mouse can win, and thought beats a fixed habit" {
  set_time_limit(120s)

  var wins = List<Int>()
  for habit in Habit.all {
    games = List.filled_by(200, seed => play_out(seed, habit))
    expect 15 <= games.count(game => game.has_fallen()) <= 60
    for mouse in Mouse.all {
      expect 10 <= games.count(game => game.winners().has(mouse)) <= 100
    }

    wins.push(games.count(game => game.winners().has(:you)))
  }

  expect wins.max() == wins[Int(Habit.shrewd)]
}

// The speaker's outlook, where it's too slow to want to go.
fn facing(take council: Council, take reports: List<Report> = []) -> Outlook {
  Outlook { me: council.speaker() else panic("it's closed"), speed: 2, council, reports }
}

test "a rival backs the swiftest claim" {
  expect choose_pledge(facing(meeting([2, 4, 4, 6, 4]))) == Pledge { to: :nettle, amount: 2 }
  expect choose_ballot(facing(meeting([2, 4, 4, 6, 4], no_pledges))) == :nettle
}

test "a rival stops paying a mouse who was caught boasting" {
  tonight = meeting([2, 3, 6, 5, 4])
  expect choose_pledge(facing(tonight, [past_night([4; 5], :you)]))?.to == :you
  expect choose_pledge(facing(tonight, [past_night([4, 4, 6, 4, 4], :you)]))?.to == :nettle
}

test "a rival votes to send a mouse who was caught shirking" {
  tonight = meeting([2, 4, 4, 5, 5], no_pledges)
  expect choose_ballot(facing(tonight, [past_night([4; 5], :you)])) != :you
  expect choose_ballot(facing(tonight, [past_night([4, 4, 2, 4, 4], :you)])) == :you
}

test "a swift rival would rather stay home, until the purse is large enough" {
  unpaid = meeting([5, 5, 3, 3, 4], no_pledges)
  paid = meeting([5, 5, 3, 3, 4], [:pass, :pass, offer(:bramble, 4), :pass, :pass])
  trusted = [past_night([4; 5], :pip), past_night([4; 5], :pip), past_night([4; 5], :bramble)]
  expect choose_ballot(Outlook { ..facing(unpaid, trusted), speed: 5 }) != :bramble
  expect choose_ballot(Outlook { ..facing(paid, trusted), speed: 5 }) == :bramble
}
