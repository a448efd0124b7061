import ./helpers { offer }
import ./playing { said }

test "a saved pledge that's refused doesn't hand the player a rival's pledge" {
  moves = said([4; 5], [offer(:pip, 7), :pass, :pass, offer(:sloe, 6), :pass])
  expect Save { seed: 1, moves }.replay().larder().pledge_by(:you) is none
}

test "a move that two tabs both make is only added once" {
  seen = Save { seed: 1 }
  var save = Save { seed: 1 }
  save.add(:say(:declare(4)), seen)
  save.add(:say(:declare(4)), seen)
  expect save.moves == [:say(:declare(4))]
}

test "a save with moves that break the rules can still be played on" {
  seen = Save { seed: 1, moves: [:roll, :say(:declare(4)), :rest] }
  var save = copy seen
  save.add(:say(:declare(3)), seen)
  expect save.replay().council.total_claimed() == 3
}

test "the moves before a refused one are kept, and the next move replaces the rest" {
  seen = Save { seed: 1, moves: said([4; 5], [offer(:pip, 7), :pass]) }
  var save = copy seen
  save.add(:say(offer(:pip, 2)), seen)
  expect save.moves == said([4; 5], [offer(:pip, 2)])
}
