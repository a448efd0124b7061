// What holds through whole games between the rivals and a simulated player.
import ./council { Statement }
import ./dice
import ./game { Game, candles_left }
import ./helpers { offer }
import ./mice { Mouse }
import ./nights { Night }
import ./players { Player, next_move, play_out }
import ./reputation { Reputation }
import ./rivals { next_statement }
import ./save { Save }
import ./stories { said }

test "rivals only make moves that are allowed, so every game ends" (seed: Int, player: Player) {
  expect play_out(seed, player).game.is_decided()
}

test "a player who shouts whenever they can plays to the end, and the nights' gains add up" (
  seed: Int,
  player: Player,
) {
  var game = Game(seed)
  while game.stage != :over {
    move = next_move(game, player)
    if move is :say(:vote(candidate)) and game.play(:say(:shout(candidate))) { continue }
    expect game.play(move)
  }

  expect game.reports[0].council.has_shouted(:you)
  for mouse in Mouse.all {
    expect game.larder().held(mouse) == 6 + game.reports.sum(report => report.gain(mouse))
    expect mouse == :you or game.reports.all(report => not report.council.has_shouted(mouse))
  }
}

// These totals are from the version before shouts.
test "games in which the player never shouts end with the cheese that they always did" {
  player = Player { habit: :bold, pledges: :as_nettle, votes: :as_nettle, calls: :on_evidence }
  larders = List.filled_by(300, seed => play_out(seed, player).game.larder())
  expect Mouse.all.map(mouse => larders.sum(larder => larder.held(mouse)))
    == [4508, 4277, 6254, 4781, 4718]
}

test "a game goes on just the same if a night's losing pledges were passes" (
  seed: Int,
  player: Player,
  night: Night,
) {
  runner = play_out(seed, player).game.reports.get(night - 1)?.runner
  var game = Game(seed), twin = Game(seed)
  while game.stage != :over {
    move = next_move(game, player)
    is_lost = game.council.night == night and move is :say(:pledge(pledge)) and pledge.to != runner
    expect game.play(move) and twin.play(if is_lost { :say(:pass) } else { move })

    // On the night itself, those pledges are votes that the rivals answer.
    if game.council.night != night { expect next_statement(twin) == next_statement(game) }
    for mouse in Mouse.all {
      expect twin.larder().held(mouse) == game.larder().held(mouse)
      expect Reputation(twin.reports, mouse) == Reputation(game.reports, mouse)
    }
  }
}

test "after a token pledge, the rivals hold the same second meeting as after a pass" (
  seed: Int,
  player: Player,
) {
  councils = [Statement.pass, offer(:pip, 1)].map(first => {
    moves = said([4; 5], [:pass, :pass, first, :pass, :pass], [:sloe; 5])
    var game = Save { seed, moves }.replay()
    while game.reports.size < 2 { expect game.play(next_move(game, player)) }
    game.council
  })

  expect councils[0] == councils[1]
}

test "rivals don't spend the last candle on a liar whose face-up 2 can't reach the cat" {
  ballots = [Mouse.sloe, :sloe, :bramble, :bramble, :pip, :sloe, :nettle]
  boaster = Player { habit: :boast, pledges: :nothing, votes: :as_nettle }
  var game = Game(5059)
  while game.council.night < 7 or game.stage == :meeting {
    move = next_move(game, boaster)
    is_own_ballot = game.council.speaker() == :you and move is :say(:vote(_))
    expect game.play(
      if is_own_ballot { :say(:vote(ballots[game.council.night - 1])) } else { move }
    )
  }

  expect game.reports.map(report => report.runner) == [:you, :you, :you, :you, :pip, :sloe]
  expect Mouse.all.map(mouse => game.larder().held(mouse)) == [16, 8, 3, 15, 14]
  expect candles_left(game.reports) == 1
  expect game.council.call?.caller == :pip and game.council.face_up(:you)?.speed() == 2
  expect game.council.votes(:you) == 0 and game.runner() != :you
}

// These totals are from the version before the rule of the last candle.
test "rivals choose as they always did, until a hand under 25% is face up on the last candle" {
  player = Player { habit: :boast, pledges: :as_nettle, votes: :as_nettle }
  var votes = [0; 5]
  for seed in 0..300 {
    var candles = 3
    for report in play_out(seed, player).game.reports {
      is_slow = report.council.call is some(call)
        and dice.percent(call.hand.speed(), report.council.distance()) < 25
      if candles == 1 and is_slow { break }
      for mouse in Mouse.all { votes[mouse.seat()] += report.council.votes(mouse) }
      if not report.is_belled { candles -= 1 }
    }
  }

  expect votes == [6971, 2777, 11850, 3440, 4738]
}
