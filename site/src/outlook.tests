import ./helpers { meeting, past_night }

fn nettle_hears(claims: [Speed], take reports: List<Report> = []) -> Outlook {
  Outlook { me: :nettle, speed: 4, council: meeting(claims), reports }
}

test "a claim is partly believed" {
  outlook = nettle_hears([6, 2, 4, 4, 4])
  expect 5.0 < outlook.guessed_speed(:bramble) < 6.0
  expect 2.0 < outlook.guessed_speed(:pip) < 3.0
  expect outlook.guessed_chance(:nettle) == dice.chance(4, 5)
}

test "a known boaster is thought slower, and a known shirker swifter" {
  outlook = nettle_hears([4; 5], [past_night([6, 2, 4, 4, 4], :you, is_belled: false)])
  expect outlook.guessed_speed(:bramble) < outlook.guessed_speed(:you) < outlook.guessed_speed(:pip)
}

test "when everyone plays slow, nobody is believed" {
  expect (nettle_hears([2; 5]).guessed_speed(:pip) - 4.0).abs() < 1e-9
}

test "a speed that's been shown is known, and the rest of the total is shared among the others" {
  outlook = Outlook {
    ..nettle_hears([]),
    council: meeting([6, 4, 4, 4, 4], [:pass, :call(:bramble)]),
  }

  expect outlook.guessed_chance(:bramble) == dice.chance(4, 5)
  expect outlook.reputation(:bramble).label() == "Boaster"
  expect nettle_hears([6, 4, 4, 4, 4]).guessed_speed(:pip) < 3.9
  expect (outlook.guessed_speed(:pip) - 4.0).abs() < 1e-9
}

test "the chance of a lie is what going through every deal gives" (
  claims: [Speed; 5],
  earlier: [Speed; 5],
  speed: Speed,
) {
  outlook = Outlook { ..nettle_hears(claims, [past_night(earlier, :you, is_belled: false)]), speed }
  var every_deal = 0.0, where_pip_lied = 0.0
  for deal in 0..625 {
    speeds = [1, 5, 25, 125].map(place => Speed(2 + deal / place % 5))
    if speeds.sum() + speed != 20 { continue }

    var weight = 1.0
    for at, mouse in outlook.others() {
      weight *= F64(pairs_making(speeds[at]))
        * outlook.reputation(mouse).likelihood(claims[mouse.seat()], speeds[at])
    }

    every_deal += weight
    if speeds[1] != claims[1] { where_pip_lied += weight }
  }

  expect (outlook.chance_of_lie(:pip) - where_pip_lied / every_deal).abs() < 1e-9
}
