// How the simulated players fare against the rivals. README.md quotes these figures.
import ./mice { Mouse }
import ./players { Calling, Habit, Player, Pledging, Voting, play_out }

// How many of 2,000 games the player wins. However it plays, the cat and each rival win some.
fn wins(
  habit: Habit,
  pledges: Pledging = :nothing,
  votes: Voting = :as_nettle,
  calls: Calling = :nobody,
) -> Int {
  winners = List.filled_by(
    2000,
    seed => play_out(seed, Player { habit, pledges, votes, calls }).game.winners(),
  )
  expect 150 <= winners.count(mice => mice.is_empty()) <= 600
  for rival in Mouse.all.filter(mouse => mouse != :you) {
    expect 100 <= winners.count(mice => mice.has(rival)) <= 1000
  }

  winners.count(mice => mice.has(:you))
}

// Two players do about as well if their wins are this close.
const margin = 100

test "of players who never pledge, the honest and the shrewd are level, and beat habitual liars" {
  set_time_limit(120s)

  (shirk, boast, honest, shrewd) = (wins(:shirk), wins(:boast), wins(:honest), wins(:shrewd))
  expect shirk < 50 and 0 < boast < 100 and [honest, shrewd].all(won => 100 <= won <= 1000)
  expect (shrewd - honest).abs() <= margin
  expect min(honest, shrewd) > max(shirk, boast) + margin
}

test "of players who pledge, the honest and the shrewd are level, and a shirker hardly ever wins" {
  set_time_limit(120s)

  (shirk, boast) = (wins(:shirk, pledges: :as_nettle), wins(:boast, pledges: :as_nettle))
  (honest, shrewd) = (wins(:honest, pledges: :as_nettle), wins(:shrewd, pledges: :as_nettle))
  expect shirk < 50 and 0 < boast < 100 and [honest, shrewd].all(won => 100 <= won <= 1000)
  expect (shrewd - honest).abs() <= margin
  expect min(honest, shrewd) > max(shirk, boast) + margin
}

test "token pledges do about as well as none, and backing the swiftest clearly beats both" {
  set_time_limit(120s)

  miser = wins(:honest, votes: :for_swiftest)
  token = wins(:honest, pledges: :one_to_slowest, votes: :for_swiftest)
  backer = wins(:honest, pledges: :one_to_swiftest, votes: :for_swiftest)
  expect (token - miser).abs() <= margin
  expect backer > max(token, miser) + 2 * margin
}

fn wins_as_backer(habit: Habit, calls: Calling = :nobody) -> Int {
  wins(habit, pledges: :one_to_swiftest, votes: :for_swiftest, calls: calls)
}

test "calling on the evidence clearly beats never calling, which beats calling blindly" {
  set_time_limit(120s)

  quiet = wins_as_backer(:honest)
  expect wins_as_backer(:honest, calls: :on_evidence) > quiet + 3 * margin
  expect quiet > wins_as_backer(:honest, calls: :at_random) + margin
  expect quiet > wins_as_backer(:honest, calls: :bramble) + margin
}

test "a small boast at the right time beats the truth, which beats always claiming 6" {
  set_time_limit(120s)

  honest = wins_as_backer(:honest)
  expect wins_as_backer(:bold) > honest + margin
  expect honest > wins_as_backer(:boast) + margin
}

test "against an honest player, rivals make one to three calls a game, and most are right" {
  player = Player { habit: :honest, pledges: :one_to_swiftest, votes: :for_swiftest }
  reports = List.filled_by(500, seed => play_out(seed, player).game).flat_map(game => game.reports)
  calls = reports.filter_map(report => report.council.call)
  expect 500 <= calls.size <= 1500
  expect 60 <= 100 * calls.count(call => call.is_right()) / calls.size <= 95
  for mouse in Mouse.all {
    expect calls.any(call => call.accused == mouse)
    expect calls.any(call => call.caller == mouse) == (mouse != :you)
  }
}
