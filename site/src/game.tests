import ./helpers { offer }
import ./reputation { Reputation }
import ./rivals
import ./stories { Story, belling_seed, bramble_boasts, poor_player, waking_seed, you_call }

fn by_speed(game: Game) -> List<Mouse> { Mouse.all.sorted_by(mouse => game.hand(mouse).speed()) }

test "a run rolls the true speed, settles the cheese and exposes the right cards" {
  dusk = Story(each(0..40))
  game = dusk.night(:pip, claims: [4; 5], pledges: dusk.all_backing(:pip)).game
  report = game.reports[0]
  held = Mouse.all.map(mouse => game.larder().held(mouse))
  known = Mouse.all.filter(mouse => game.known_hand(report, mouse) is not none)
  expect report.rolled.size == game.hand(:pip).speed()
  expect report.council.claim_of(:pip) == 4 and report.shown_by(:pip) == game.hand(:pip)
  expect report.is_caught(:pip) == (game.hand(:pip).speed() != 4)
  expect known.all(mouse => game.known_hand(report, mouse) == game.hand(mouse))
  if report.rolled.sum() >= 5 {
    pips = if game.hand(:pip).speed() < 4 { 12 } else { 10 }
    expect held == [8, pips, 8, 8, 8] and known == [:pip, :you]
  } else {
    expect held == [5, 3, 5, 5, 5] and known.size == 5
  }
}

test "backing the runner pays only if it bells the cat, but counts as help either way" {
  (seed, cheese) = each((1, [7, 8, 8, 8, 9]), (4, [5, 5, 5, 5, 3]))
  pledges = [offer(:sloe, 2), :pass, offer(:sloe, 1), offer(:pip, 2), :pass]
  game = Story(seed).night(:sloe, claims: [4; 5], pledges: pledges).game
  expect Mouse.all.map(mouse => game.larder().held(mouse)) == cheese
  expect Mouse.all.map(mouse => Reputation(game.reports, mouse).stingy_nights) == [0, 1, 0, 1, 0]
}

fn cheese_in(game: Game) -> List<Int> { Mouse.all.map(mouse => game.larder().held(mouse)) }

test "a liar pays its caller 2, and a mistaken caller pays the accused, and either call is stingy" {
  (accused, cheese) = each((Mouse.bramble, [5, 8, 10, 7, 10]), (Mouse.sloe, [7, 8, 6, 7, 12]))
  pledges = [offer(:sloe, 2), offer(:bramble, 1), :call(accused), offer(:sloe, 2), :pass]
  game = Story(belling_seed).night(:sloe, claims: bramble_boasts, pledges: pledges).game
  expect cheese_in(game) == cheese
  expect Reputation(game.reports, :you).stingy_nights == 1
  expect Reputation(game.reports, :sloe).truths == 1
  expect (game.reports[0].shown_by(:bramble) is none) == (accused == :sloe)
}

test "a liar who pledged all its cheese pays that in full, and its forfeit however the run ends" {
  (seed, cheese) = each((belling_seed, [1, 8, 10, 8, 12]), (waking_seed, [3, 5, 7, 5, 3]))
  pledges = [offer(:sloe, 6), :pass, :call(:bramble), :pass, :pass]
  game = Story(seed).night(:sloe, claims: bramble_boasts, pledges: pledges).game
  expect cheese_in(game) == cheese
}

test "a loser pays what the run has left it, and owes nothing more" {
  (runner, paid, nettle) = each((Mouse.sloe, 1, 9), (Mouse.you, 0, 8))
  var game = poor_player().night(runner, pledges: you_call(:nettle)).game
  expect cheese_in(game)[2..4] == [0, nettle] and game.reports[2].forfeit_paid() == paid
  expect game.play(:rest) and cheese_in(game)[2..4] == [0, nettle]
  expect game.council.may_call(:nettle) and not game.council.may_call(:you)
}

test "the seventh night's forfeit can win the game" {
  // Only the first of these runs fails.
  var story = Story(366).night(:pip)
  story = story.night(:bramble, pledges: [:pass, :pass, :pass, offer(:bramble, 3), :pass])
  for runner in [Mouse.you, :nettle, :sloe, :pip] { story = story.night(runner) }

  (said, cheese, winner) = each(
    (Statement.pass, [18, 13, 15, 13, 13], Mouse.bramble),
    (Statement.call(:bramble), [16, 13, 17, 13, 13], Mouse.you),
  )

  game = story.night(:sloe, liar: :bramble, pledges: [:pass, :pass, said, :pass, :pass]).game
  expect cheese_in(game) == cheese and game.winners() == [winner]
}

test "a runner takes 2 for nerve only if it boasted and wasn't called, and a lie counts once" {
  (claimed, said, cheese, lies) = each(
    (6, Statement.pass, [11, 8, 8, 7, 8], 1),
    (5, Statement.pass, [11, 8, 8, 7, 8], 1),
    (4, Statement.pass, [9, 8, 8, 7, 8], 0),
    (3, Statement.pass, [9, 8, 8, 7, 8], 1),
    (6, Statement.call(:bramble), [7, 8, 10, 7, 8], 1),
    (6, Statement.call(:pip), [11, 10, 6, 7, 8], 1),
  )

  pledges = [:pass, offer(:bramble, 1), said, offer(:bramble, 2), :pass]
  game = Story(belling_seed).night(:bramble, claims: [claimed, 3, 4, 4, 5], pledges: pledges).game
  expect cheese_in(game) == cheese and game.reputation(:bramble).lies.size == lies
}

test "a boaster who stays home, or wakes the cat, takes nothing for nerve" {
  at_home = Story(belling_seed).night(:sloe, claims: bramble_boasts).game
  mauled = Story(waking_seed).night(:bramble, claims: bramble_boasts).game
  expect cheese_in(at_home) == [8, 8, 8, 8, 6] and cheese_in(mauled) == [3, 5, 5, 5, 5]
}

fn votes_in(game: Game) -> List<Int> { Mouse.all.map(mouse => game.council.votes(mouse)) }

const split_ballots = [Mouse.nettle, :nettle, :sloe, :sloe, :bramble]

test "a shout turns an election, isn't given back however the run ends, and isn't help" {
  (seed, cheese) = each((belling_seed, [8, 8, 7, 8, 6]), (waking_seed, [5, 5, 4, 5, 3]))
  pledges = [offer(:nettle, 1), :pass, :pass, :pass, :pass]
  plain = Story(seed).night(:nettle, pledges: pledges, ballots: split_ballots).game
  expect plain.runner() == :nettle and votes_in(plain) == [2, 0, 0, 5, 4]

  var game =
    Story(seed).night(:sloe, pledges: pledges, ballots: split_ballots, is_shouted: true).game
  expect game.runner() == :sloe and votes_in(game) == [2, 0, 0, 5, 6]
  expect game.council.larder.purse(:sloe) == 0 and cheese_in(game) == cheese
  expect game.reputation(:you).stingy_nights == 1
  expect game.play(:rest) and cheese_in(game) == cheese and not game.council.has_shouted(:you)
}

test "a shout that only ties goes by the claims, and one that loses is still paid for" {
  (amount, runner, votes, cheese) = each(
    (2, Mouse.sloe, [2, 0, 0, 6, 6], [8, 8, 7, 8, 6]),
    (3, Mouse.nettle, [2, 0, 0, 7, 6], [6, 8, 7, 9, 8]),
  )

  pledges = [offer(:nettle, amount), :pass, :pass, :pass, :pass]
  game = Story(belling_seed)
    .night(runner, pledges: pledges, ballots: split_ballots, is_shouted: true).game
  expect game.runner() == runner and votes_in(game) == votes and cheese_in(game) == cheese
}

test "a backer who shouts pays its pledge in full, even if that's all that it has left" {
  (amount, cheese) = each((2, [8, 8, 6, 8, 8]), (5, [8, 8, 3, 8, 11]))
  pledges = [:pass, :pass, offer(:sloe, amount), :pass, :pass]
  game = Story(belling_seed).night(:sloe, pledges: pledges, is_shouted: true).game
  expect game.council.votes(:sloe) == 12 + amount and game.council.larder.purse(:sloe) == amount
  expect cheese_in(game) == cheese
}

test "the player can shout themselves into the run" {
  (seed, held) = each((belling_seed, 9), (waking_seed, 2))
  pledges = [offer(:you, 2), offer(:you, 2), :pass, :pass, :pass]
  ballots = [Mouse.sloe, :sloe, :you, :sloe, :nettle]
  plain = Story(seed).night(:sloe, pledges: pledges, ballots: ballots).game
  expect plain.runner() == :sloe and votes_in(plain) == [0, 0, 6, 2, 6]

  game = Story(seed).night(:you, pledges: pledges, ballots: ballots, is_shouted: true).game
  expect game.runner() == :you and votes_in(game) == [0, 0, 8, 2, 6]
  expect game.larder().held(:you) == held
}

test "the third failure ends the game, and nobody wins" {
  var story = Story(each(0..10))
  while story.game.stage != :over {
    slowest = by_speed(story.game)[0]
    story = story.night(slowest, claims: [4; 5], pledges: story.all_backing(slowest)).rest()
  }

  game = story.game
  expect game.reports.count(report => not report.is_belled) == 3
  expect game.reports.last()?.is_belled == false
  expect game.has_fallen() and game.winners().is_empty()
}

test "after seven nights the best-fed mouse wins, and no more moves are taken" {
  var story = Story(1)
  for _ in 0..7 {
    expect story.game.winners().is_empty()
    swiftest = by_speed(story.game)[4]
    story = story.night(swiftest, claims: [4; 5], pledges: story.all_backing(swiftest)).rest()
  }

  var game = copy story.game
  most = Mouse.all.map(mouse => game.larder().held(mouse)).max()
  expect game.stage == :over and game.larder().held(game.winners()[0]) == most
  expect not game.play(each(:roll, :rest, :say(:declare(4))))
}

test "nobody can roll or rest during the meeting" {
  var game = Game(1)
  expect not game.play(:roll) and not game.play(:rest)
  expect game == Game(1)
}

test "on every night, runners reach the cat about as often as the page says" {
  (night, speed) = (each(1..=7), each(2..=6))
  var belled = 0
  for seed in 0..5000 {
    steps = List.filled_by(speed, die => Int(throw(seed, night, die))).sum()
    if steps >= nights.distance(night) { belled += 1 }
  }

  expect (F64(belled) / 50.0 - F64(dice.percent(speed, nights.distance(night)))).abs() < 3.0
}

test "most liars sweat, and few honest mice do" {
  var lying = 0, honest = 0
  for seed in 0..500 {
    var liar = Game(seed), truthful = Game(seed)
    speed = liar.hand(:bramble).speed()
    expect not liar.is_sweating(:bramble)
    expect liar.play(:say(:declare(if speed == 6 { 2 } else { 6 })))
    expect truthful.play(:say(:declare(speed)))
    if liar.is_sweating(:bramble) { lying += 1 }
    if truthful.is_sweating(:bramble) { honest += 1 }
  }

  expect 260 <= lying <= 340 and 45 <= honest <= 105
}

test "a rival says the same, whatever hidden cards are slipped to another mouse" {
  var calls = 0
  for seed in 0..40 {
    var game = Game(seed)
    while game.council.speaker() is some(speaker) {
      said = rivals.next_statement(game)
      if said is some(:call(_)) { calls += 1 }
      for other in game.outlook(speaker).others() {
        if game.council.face_up(other) is not none { continue }
        for (first, second) in [(1, 1), (1, 2), (2, 2), (3, 2), (3, 3)] {
          var rigged = copy game
          rigged.hands[other.seat()] = Hand { first, second }
          expect rivals.next_statement(rigged) == said
        }
      }

      by_the_player = [Statement.declare(4), :pass, :vote(:pip)][Int(game.council.round())]
      expect game.play(:say(said else by_the_player))
    }
  }

  expect calls > 0
}
