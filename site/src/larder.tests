// Pip has a purse of 7, and has pledged 2 to Sloe.
fn pledged_larder() -> Larder {
  var larder = Larder()
  expect larder.pledge(:bramble, Pledge { to: :pip, amount: 6 })
  expect larder.pledge(:you, Pledge { to: :pip, amount: 1 })
  expect larder.pledge(:pip, Pledge { to: :sloe, amount: 2 })
  expect larder.pledge(:nettle, Pledge { to: :sloe, amount: 3 })
  larder
}

test "a success pays the runner's pledges, returns the others and feeds those at home" {
  settled = pledged_larder().after_success(:pip)
  expect settled.cheese == [3, 13, 8, 8, 8]
  expect settled.purse(:pip) == 0 and settled.purse(:sloe) == 0
  expect settled.best_fed() == [:pip]
}

test "a backer who pledges all that it holds is left with just the larger raid" {
  var larder = Larder()
  expect larder.pledge(:you, Pledge { to: :sloe, amount: 6 })
  expect larder.pledge(:sloe, Pledge { to: :pip, amount: 2 })
  expect larder.after_success(:sloe).cheese == [8, 8, 3, 8, 12]
}

test "a failure returns every pledge and costs everyone" {
  settled = pledged_larder().after_failure(:pip)
  expect settled.cheese == [5, 3, 5, 5, 5]
  expect settled.best_fed() == [:bramble, :you, :nettle, :sloe]
}

test "a failure takes no more than a mouse has" {
  expect Larder { cheese: [0, 2, 1, 4, 4] }.after_failure(:pip).cheese == [0, 0, 0, 3, 3]
}

test "a pledge of nothing, or of more than is held, is refused" {
  var larder = Larder()
  expect not larder.pledge(:you, Pledge { to: :pip, amount: each(-1, 0, 7, Int.max_value()) })
  expect larder == Larder()
}

test "a mouse can't pledge to itself, or pledge twice" {
  var larder = pledged_larder()
  expect not larder.pledge(:sloe, Pledge { to: :sloe, amount: 1 })
  expect not larder.pledge(:you, Pledge { to: :sloe, amount: 1 })
  expect larder == pledged_larder()
}
