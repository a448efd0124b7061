import ./council { Council }
import ./cards { Hand }
import ./game { Move }
import ./larder { Larder }
import ./nights { Night }
import ./players { Calling, Habit, Player, Pledging, Voting, next_move, play_out }
import ./report { Report }
import ./reputation { Reputation }
import ./save { Save }
import ./helpers { fours, meeting, no_pledges, offer, past_night }
import ./stories { Story, said }

// What a simulated player pledges or votes when it copies Nettle. It's here, and not in
// players.tests, since only this file can reach a rival's private choices.
pub fn as_nettle(outlook: Outlook) -> Statement {
  if outlook.council.round() == :ballots { return decide(outlook, 1.0) }
  if choose_pledge(outlook) is some(pledge) { :pledge(pledge) } else { :pass }
}

test "rivals only make moves that are allowed, so every game ends" (seed: Int, player: Player) {
  expect play_out(seed, player).game.is_decided()
}

test "a player who shouts whenever they can plays to the end, and the nights' gains add up" (
  seed: Int,
  player: Player,
) {
  var game = Game(seed)
  while game.stage != :over {
    move = next_move(game, player)
    if move is :say(:vote(candidate)) and game.play(:say(:shout(candidate))) { continue }
    expect game.play(move)
  }

  expect game.reports[0].council.has_shouted(:you)
  for mouse in Mouse.all {
    expect game.larder().held(mouse) == 6 + game.reports.sum(report => report.gain(mouse))
    expect mouse == :you or game.reports.all(report => not report.council.has_shouted(mouse))
  }
}

// These totals are from the version before shouts.
test "games in which the player never shouts end with the cheese that they always did" {
  player = Player { habit: :bold, pledges: :as_nettle, votes: :as_nettle, calls: :on_evidence }
  larders = List.filled_by(300, seed => play_out(seed, player).game.larder())
  expect Mouse.all.map(mouse => larders.sum(larder => larder.held(mouse)))
    == [4508, 4277, 6254, 4781, 4718]
}

test "a game goes on just the same if a night's losing pledges were passes" (
  seed: Int,
  player: Player,
  night: Night,
) {
  runner = play_out(seed, player).game.reports.get(night - 1)?.runner
  var game = Game(seed), twin = Game(seed)
  while game.stage != :over {
    move = next_move(game, player)
    is_lost = game.council.night == night and move is :say(:pledge(pledge)) and pledge.to != runner
    expect game.play(move) and twin.play(if is_lost { :say(:pass) } else { move })

    // On the night itself, those pledges are votes that the rivals answer.
    if game.council.night != night { expect next_statement(twin) == next_statement(game) }
    for mouse in Mouse.all {
      expect twin.larder().held(mouse) == game.larder().held(mouse)
      expect Reputation(twin.reports, mouse) == Reputation(game.reports, mouse)
    }
  }
}

test "after a token pledge, the rivals hold the same second meeting as after a pass" (
  seed: Int,
  player: Player,
) {
  councils = [Statement.pass, offer(:pip, 1)].map(first => {
    moves = said([4; 5], [:pass, :pass, first, :pass, :pass], [:sloe; 5])
    var game = Save { seed, moves }.replay()
    while game.reports.size < 2 { expect game.play(next_move(game, player)) }
    game.council
  })

  expect councils[0] == councils[1]
}

// How many of 2,000 games the player wins. However it plays, the cat and each rival win some.
fn wins(
  habit: Habit,
  pledges: Pledging = :nothing,
  votes: Voting = :as_nettle,
  calls: Calling = :nobody,
) -> Int {
  winners = List.filled_by(
    2000,
    seed => play_out(seed, Player { habit, pledges, votes, calls }).game.winners(),
  )
  expect 150 <= winners.count(mice => mice.is_empty()) <= 600
  for rival in Mouse.all.filter(mouse => mouse != :you) {
    expect 100 <= winners.count(mice => mice.has(rival)) <= 1000
  }

  winners.count(mice => mice.has(:you))
}

// Two players do about as well if their wins are this close.
const margin = 100

test "of players who never pledge, the honest and the shrewd are level, and beat habitual liars" {
  set_time_limit(120s)

  (shirk, boast, honest, shrewd) = (wins(:shirk), wins(:boast), wins(:honest), wins(:shrewd))
  expect shirk < 50 and 0 < boast < 100 and [honest, shrewd].all(won => 100 <= won <= 1000)
  expect (shrewd - honest).abs() <= margin
  expect min(honest, shrewd) > max(shirk, boast) + margin
}

test "of players who pledge, the honest and the shrewd are level, and a shirker hardly ever wins" {
  set_time_limit(120s)

  (shirk, boast) = (wins(:shirk, pledges: :as_nettle), wins(:boast, pledges: :as_nettle))
  (honest, shrewd) = (wins(:honest, pledges: :as_nettle), wins(:shrewd, pledges: :as_nettle))
  expect shirk < 50 and 0 < boast < 100 and [honest, shrewd].all(won => 100 <= won <= 1000)
  expect (shrewd - honest).abs() <= margin
  expect min(honest, shrewd) > max(shirk, boast) + margin
}

test "token pledges do about as well as none, and backing the swiftest clearly beats both" {
  set_time_limit(120s)

  miser = wins(:honest, votes: :for_swiftest)
  token = wins(:honest, pledges: :one_to_slowest, votes: :for_swiftest)
  backer = wins(:honest, pledges: :one_to_swiftest, votes: :for_swiftest)
  expect (token - miser).abs() <= margin
  expect backer > max(token, miser) + 2 * margin
}

fn wins_as_backer(habit: Habit, calls: Calling = :nobody) -> Int {
  wins(habit, pledges: :one_to_swiftest, votes: :for_swiftest, calls: calls)
}

test "calling on the evidence clearly beats never calling, which beats calling blindly" {
  set_time_limit(120s)

  quiet = wins_as_backer(:honest)
  expect wins_as_backer(:honest, calls: :on_evidence) > quiet + 3 * margin
  expect quiet > wins_as_backer(:honest, calls: :at_random) + margin
  expect quiet > wins_as_backer(:honest, calls: :bramble) + margin
}

test "a small boast at the right time beats the truth, which beats always claiming 6" {
  set_time_limit(120s)

  honest = wins_as_backer(:honest)
  expect wins_as_backer(:bold) > honest + margin
  expect honest > wins_as_backer(:boast) + margin
}

// The speaker's outlook, where it's too slow to want to go.
fn facing(take council: Council, take reports: List<Report> = []) -> Outlook {
  Outlook { me: council.speaker() else panic("it's closed"), speed: 2, council, reports }
}

// On how many of 1,000 evenly spread whims a rival with a speed of 4 lies.
fn lies_told(me: Mouse, reports: [Report]) -> Int {
  outlook = Outlook { me, speed: 4, council: meeting([]), reports }
  List.filled_by(1000, at => choose_claim(outlook, F64(at + 1) / 1001.0)).count(said => said != 4)
}

test "a rival who has been caught lying lies less often, but never stops" {
  me = each(Mouse.bramble, :pip, :nettle, :sloe)
  (caught, unseen) = (past_night([6; 5], me), past_night([6; 5], :you))
  expect lies_told(me, [unseen]) == lies_told(me, [])
  expect 0 < lies_told(me, List.filled(6, caught)) < lies_told(me, [caught]) < lies_told(me, [])
}

test "a rival backs the swiftest claim" {
  expect choose_pledge(facing(meeting([2, 4, 4, 6, 4]))) == Pledge { to: :nettle, amount: 2 }
  expect choose_ballot(facing(meeting([2, 4, 4, 6, 4], no_pledges))) == :nettle
}

test "a rival counts the larger raid when it weighs a ballot for the mouse that it has backed" {
  passed = facing(meeting([2, 4, 4, 6, 4], no_pledges))
  backed = facing(meeting([2, 4, 4, 6, 4], [offer(:you, 1), :pass, :pass, :pass, :pass]))
  extra = worth(backed, :you) - worth(passed, :you)
  expect (extra - backed.guessed_chance(:you)).abs() < 1e-9
  expect worth(backed, :nettle) == worth(passed, :nettle)

  // Loyalty alone wouldn't outweigh Nettle's claim.
  expect choose_ballot(passed) == :nettle and choose_ballot(backed) == :you
}

test "a rival counts its nerve when it weighs going itself, unless it's been called" {
  honest = facing(meeting([2, 4, 4, 6, 4], no_pledges))
  boasting = facing(meeting([4, 4, 4, 6, 4], no_pledges))
  called = facing(meeting([4, 4, 4, 6, 4], [:pass, :call(:bramble), :pass, :pass, :pass]))
  extra = worth(boasting, :bramble) - worth(honest, :bramble)
  expect (extra - 2.0 * dice.chance(2, 5)).abs() < 1e-9
  expect worth(called, :bramble) == worth(honest, :bramble)
}

test "a rival calls a known boaster when the total points to it, and not when the claims add up" {
  (boaster, claims) = each((Mouse.you, [2, 4, 6, 5, 5]), (Mouse.sloe, [2, 4, 5, 5, 6]))
  tonight = meeting(claims.map(speed => Speed(speed)))
  caught = List.filled(2, past_night([6; 5], boaster))
  expect decide(Outlook { ..facing(tonight, caught), speed: 5 }, 0.0) == :call(boaster)
  expect choose_call(facing(meeting([2, 4, 6, 4, 4]), caught)) is none
  expect choose_call(facing(tonight)) is none
}

test "against an honest player, rivals make one to three calls a game, and most are right" {
  player = Player { habit: :honest, pledges: :one_to_swiftest, votes: :for_swiftest }
  reports = List.filled_by(500, seed => play_out(seed, player).game).flat_map(game => game.reports)
  calls = reports.filter_map(report => report.council.call)
  expect 500 <= calls.size <= 1500
  expect 60 <= 100 * calls.count(call => call.is_right()) / calls.size <= 95
  for mouse in Mouse.all {
    expect calls.any(call => call.accused == mouse)
    expect calls.any(call => call.caller == mouse) == (mouse != :you)
  }
}

test "after a call, a rival pledges and votes by the speed that was shown" {
  (card, favorite) = each((3, Mouse.nettle), (1, Mouse.sloe))
  var hands = copy fours
  hands[Mouse.nettle.seat()] = Hand { first: card, second: card }

  (claims, pledges) = (
    [3, 2, 4, 6, 5].map(speed => Speed(speed)),
    [Statement.call(:nettle), :pass, :pass, :pass, :pass],
  )
  expect choose_pledge(facing(meeting(claims, pledges[..1], hands: hands)))?.to == favorite
  expect choose_ballot(facing(meeting(claims, pledges, [:you], hands: hands))) == favorite
}

test "a rival who votes after a shout sees its four votes" {
  (ballot, choice) = each((Statement.vote(:you), Mouse.nettle), (Statement.shout(:you), Mouse.you))
  var open = meeting([4, 2, 4, 6, 4], no_pledges, [:you, :pip])
  expect open.hear(ballot, fours) and open.hear(:vote(:nettle), fours)

  // Sloe's ballot could bring Nettle level with 4 votes, but not with 6.
  expect choose_ballot(facing(open)) == choice
}

test "a rival stops paying a mouse who was caught boasting" {
  tonight = meeting([2, 3, 6, 5, 4])
  expect choose_pledge(facing(tonight, [past_night([4; 5], :you)]))?.to == :you
  expect choose_pledge(facing(tonight, [past_night([4, 4, 6, 4, 4], :you)]))?.to == :nettle
}

test "a rival votes to send a mouse who was caught shirking" {
  tonight = meeting([2, 4, 4, 5, 5], no_pledges)
  expect choose_ballot(facing(tonight, [past_night([4; 5], :you)])) != :you
  expect choose_ballot(facing(tonight, [past_night([4, 4, 2, 4, 4], :you)])) == :you
}

// A first night on which `runner` belled the cat, and all the others but `miser` paid it 2.
fn paid_night(runner: Mouse, miser: Mouse? = none) -> Report {
  pledges = Mouse.all.map(mouse => if mouse == runner or mouse == miser {
    Statement.pass
  } else {
    offer(runner, 2)
  })

  Report(
    meeting([4; 5], pledges, [runner; 5]),
    runner,
    [3, 3, 3, 3],
    [Hand { first: 2, second: 2 }; 5],
  )
}

test "of two mice who are otherwise alike, a rival votes to send the richer" {
  rich = each(Mouse.you, Mouse.nettle)
  tonight = meeting([2, 3, 6, 6, 3], no_pledges, larder: paid_night(rich).larder_after())
  expect choose_ballot(facing(tonight)) == rich
}

test "of two mice who are otherwise alike, a rival votes to send the one who didn't pledge" {
  miser = each(Mouse.you, Mouse.nettle)
  tonight = meeting([2, 3, 6, 6, 3], no_pledges)
  expect choose_ballot(facing(tonight, [paid_night(:pip, miser: miser)])) == miser
}

test "a rival pays less to a runner that it resents" {
  (miser, amount) = each((Mouse.sloe, 2), (Mouse.you, 1))
  nights = List.filled(2, paid_night(:pip, miser: miser))
  expect choose_pledge(facing(meeting([2, 2, 6, 2, 2], night: 6), nights))
    == Pledge { to: :you, amount }
}

test "a swift rival would rather stay home, until the purse is large enough" {
  unpaid = meeting([5, 5, 3, 3, 4], no_pledges)
  paid = meeting([5, 5, 3, 3, 4], [:pass, :pass, offer(:bramble, 4), :pass, :pass])
  trusted = [past_night([4; 5], :pip), past_night([4; 5], :pip), past_night([4; 5], :bramble)]
  expect choose_ballot(Outlook { ..facing(unpaid, trusted), speed: 5 }) != :bramble
  expect choose_ballot(Outlook { ..facing(paid, trusted), speed: 5 }) == :bramble
}

test "a lie on the first night can still decide a ballot on the seventh" {
  (first_claim, candidate) = each((5, Mouse.nettle), (2, Mouse.you))

  // The player is sent on the first night with a speed of 5. No other claim is a lie until the
  // last.
  var story = Story(1)
  story = story.night(:you, claims: [4, 4, first_claim, 2, 5], pledges: story.all_backing(:you))
  for runner in [Mouse.bramble, :pip, :nettle, :pip, :bramble] {
    story = story.night(runner, pledges: story.all_backing(runner))
  }

  game = story.rest().then(said([4; 5], no_pledges, [:pip; 2])).game
  expect game.council.night == 7
  expect game.council.speaker() == :nettle and next_statement(game) == :vote(candidate)
}

test "rivals don't spend the last candle on a liar whose face-up 2 can't reach the cat" {
  ballots = [Mouse.sloe, :sloe, :bramble, :bramble, :pip, :sloe, :nettle]
  boaster = Player { habit: :boast, pledges: :nothing, votes: :as_nettle }
  var game = Game(5059)
  while game.council.night < 7 or game.stage == :meeting {
    move = next_move(game, boaster)
    is_own_ballot = game.council.speaker() == :you and move is :say(:vote(_))
    expect game.play(
      if is_own_ballot { :say(:vote(ballots[game.council.night - 1])) } else { move }
    )
  }

  expect game.reports.map(report => report.runner) == [:you, :you, :you, :you, :pip, :sloe]
  expect Mouse.all.map(mouse => game.larder().held(mouse)) == [16, 8, 3, 15, 14]
  expect candles_left(game.reports) == 1
  expect game.council.call?.caller == :pip and game.council.face_up(:you)?.speed() == 2
  expect game.council.votes(:you) == 0 and game.runner() != :you
}

test "a long shot is a run whose chance is under 25%" {
  (speed, distance) = (each(slowest..=swiftest), nights.distance(each(1..=7)))
  expect is_long_shot(speed, distance) == (dice.chance(speed, distance) < 0.25)
}

// Six nights on which the player was caught boasting, and enough runs failed to leave `candles`.
fn bitter_past(candles: Int) -> List<Report> {
  List.filled_by(6, at => past_night([4, 4, 6, 4, 4], :you, is_belled: at >= 3 - candles))
}

// A meeting as far as Nettle's ballot. Everyone has claimed 6, and the first rival to speak has
// called `accused`. The others have pledged `purse` to it if they could, and voted for it.
fn after_call(night: Night, accused: Mouse, speed: Speed, purse: Int = 0) -> Council {
  var hands = copy fours
  hands[accused.seat()] = Hand { first: speed / 2, second: speed - speed / 2 }
  var council = meeting([6; 5], night: night, hands: hands)
  while council.round() == :pledges {
    expect [Statement.call(accused), offer(accused, purse), :pass].any(
      said => council.hear(said, hands)
    )
  }

  while council.speaker() != :nettle { expect council.hear(:vote(accused), hands) }
  council
}

test "a grudge sends a face-up liar, unless it's the last candle and its chance is under 25%" {
  (candles, night, speed) = (each(1, 2), each(5..=7), each(2..=4))
  outlook = facing(after_call(night, :you, speed), bitter_past(candles))
  is_ruled_out = candles == 1 and (speed == 2 or (speed == 3 and night != 6))
  expect (choose_ballot(outlook) == :you) == not is_ruled_out
}

test "on the last candle, a rival would rather waste its ballot than back a face-up 2, even itself" {
  (accused, night) = (each(Mouse.all), each(3..=7))
  council = after_call(night, accused, 2, purse: 6)
  expect council.votes(accused) >= 12
  expect choose_ballot(facing(council, bitter_past(2))) == accused
  expect choose_ballot(facing(council, bitter_past(1))) != accused
}

test "on the last candle, a rival pledges to a mouse that it resents sooner than to a face-up 2" {
  (candles, favorite) = each((2, Mouse.sloe), (1, Mouse.you))
  var hands = copy fours
  hands[Mouse.sloe.seat()] = Hand { first: 1, second: 1 }
  council = meeting([4, 5, 6, 2, 4], [:call(:sloe), :pass], night: 7, hands: hands)

  // Only Sloe has been truthful, or helped.
  past = List.filled_by(6, at => past_night([2, 2, 2, 2, 4], :sloe, is_belled: at >= 3 - candles))
  expect choose_pledge(Outlook { ..facing(council, past), speed: 6 })?.to == favorite
}

// These totals are from the version before the rule of the last candle.
test "rivals choose as they always did, until a hand under 25% is face up on the last candle" {
  player = Player { habit: :boast, pledges: :as_nettle, votes: :as_nettle }
  var votes = [0; 5]
  for seed in 0..300 {
    var candles = 3
    for report in play_out(seed, player).game.reports {
      is_slow = report.council.call is some(call)
        and dice.percent(call.hand.speed(), report.council.distance()) < 25
      if candles == 1 and is_slow { break }
      for mouse in Mouse.all { votes[mouse.seat()] += report.council.votes(mouse) }
      if not report.is_belled { candles -= 1 }
    }
  }

  expect votes == [6971, 2777, 11850, 3440, 4738]
}
