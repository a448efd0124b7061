import ./helpers { meeting, past_night }

fn nettle_hears(claims: [Speed], take reports: List<Report> = []) -> Outlook {
  Outlook { me: :nettle, speed: 4, council: meeting(claims), reports }
}

test "a claim is partly believed" {
  outlook = nettle_hears([6, 2, 4, 4, 4])
  expect 5.0 < outlook.guessed_speed(:bramble) < 6.0
  expect 2.0 < outlook.guessed_speed(:pip) < 3.0
  expect outlook.guessed_chance(:nettle) == dice.chance(4, 5)
}

test "a known boaster is thought slower, and a known shirker swifter" {
  outlook = nettle_hears([4; 5], [past_night([6, 2, 4, 4, 4], :you, is_belled: false)])
  expect outlook.guessed_speed(:bramble) < outlook.guessed_speed(:you) < outlook.guessed_speed(:pip)
}

test "when everyone plays slow, nobody is believed" {
  expect (nettle_hears([2; 5]).guessed_speed(:pip) - 4.0).abs() < 1e-9
}

test "a speed that's been shown is known, and the rest of the total is shared among the others" {
  outlook = Outlook {
    ..nettle_hears([]),
    council: meeting([6, 4, 4, 4, 4], [:pass, :call(:bramble)]),
  }

  expect outlook.guessed_chance(:bramble) == dice.chance(4, 5)
  expect outlook.reputation(:bramble).label() == "Boaster"
  expect nettle_hears([6, 4, 4, 4, 4]).guessed_speed(:pip) < 3.9
  expect (outlook.guessed_speed(:pip) - 4.0).abs() < 1e-9
}
