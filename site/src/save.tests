import ./helpers { offer }
import ./mice { Mouse }
import ./nights
import ./stories { said }

test "a saved pledge that's refused doesn't hand the player a rival's pledge" {
  moves = said([4; 5], [offer(:pip, 7), :pass, :pass, offer(:sloe, 6), :pass])
  expect Save { seed: 1, moves }.replay().larder().pledge_by(:you) is none
}

test "a move that two tabs both make is only added once" {
  seen = Save { seed: 1 }
  var save = Save { seed: 1 }
  save.add(:say(:declare(4)), seen)
  save.add(:say(:declare(4)), seen)
  expect save.moves == [:say(:declare(4))]
}

test "a new game replaces only the one that the player agreed to leave, as their tab had seen it" {
  saves = [Save {}, Save { seed: 1 }, Save { seed: 1, moves: said([4]) }, Save { seed: 2 }]
  (found, seen, agreed_seed) = (each(saves), each(saves), each(none, some(1), some(2)))
  var save = copy found
  save.begin(9, seen.if_of_game(agreed_seed))
  is_replaced = found.seed is none or (found.seed == agreed_seed and found == seen)
  expect save == if is_replaced { Save { seed: 9 } } else { found }
}

test "a save with moves that break the rules can still be played on" {
  seen = Save { seed: 1, moves: [:roll, :say(:declare(4)), :rest] }
  var save = copy seen
  save.add(:say(:declare(3)), seen)
  expect save.replay().council.total_claimed() == 3
}

test "the moves before a refused one are kept, and the next move replaces the rest" {
  seen = Save { seed: 1, moves: said([4; 5], [offer(:pip, 7), :pass]) }
  var save = copy seen
  save.add(:say(offer(:pip, 2)), seen)
  expect save.moves == said([4; 5], [offer(:pip, 2)])
}

// Whom each seat backs on each night.
type Backing = [[Mouse; 5]; 7]

test "a game from before nerve, or the larger raid, replays whole with all its cheese pledged" (
  seed: Int,
  backing: Backing,
) {
  backers_raid = each(2, 3)
  var game = Game(seed), old_cheese = [6; 5]
  for backed in backing {
    if game.stage == :over { break }
    pledges = List.filled_by(5, turn => nights.speaker(game.council.night, turn)).map(mouse => {
      (to, amount) = (backed[mouse.seat()], old_cheese[mouse.seat()])
      if to != mouse and amount > 0 { offer(to, amount) } else { :pass }
    })

    for move in said([4; 5], pledges, backed) { expect game.play(move) }
    while game.play(:roll) {}

    (runner, larder) = (game.council.leader(), game.council.larder)
    for seat, mouse in Mouse.all {
      old_cheese[seat] += match (game.has_reached_cat(), mouse == runner) {
        (true, true) => larder.purse(runner)
        (true, false) if larder.is_backing(mouse, runner) =>
          backers_raid - larder.promised(mouse, runner)
        (true, false) => 2
        (false, true) => -min(old_cheese[seat], 3)
        (false, false) => -min(old_cheese[seat], 1)
      }
    }

    expect game.play(:rest)
  }
}
