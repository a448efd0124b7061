import ./cards { Hand }
import ./council { Statement }
import ./helpers { meeting, offer, past_night }

fn labels(reports: [Report]) -> List<Text> {
  Mouse.all.map(mouse => "{Reputation(reports, mouse).label()}")
}

test "a success exposes only the runner's lie" {
  report = past_night([6, 2, 4, 4, 5], :bramble)
  expect labels([report]) == ["Boaster", "Untested", "Untested", "Untested", "Untested"]
}

test "a failure exposes every lie" {
  report = past_night([6, 2, 4, 4, 5], :bramble, is_belled: false)
  expect labels([report]) == ["Boaster", "Shirker", "Honest", "Honest", "Boaster"]
}

test "a lie is still remembered after five truths, though it counts for less" {
  (lie, truth) = (past_night([4, 2, 4, 4, 4], :pip), past_night([4; 5], :pip))
  later = Reputation([lie, truth, truth, truth, truth, truth], :pip)
  expect later == Reputation { truths: 5, lies: [Lie { night: 1, claimed: 2, had: 4 }] }
  expect 0.0 < later.grudge() < Reputation([lie], :pip).grudge()
}

test "a mouse who has lied both ways is two-faced" {
  both = [past_night([4, 2, 4, 4, 4], :pip), past_night([4, 5, 4, 4, 4], :pip)]
  expect Reputation(both, :pip).label() == "Two-faced"
}

test "stinginess is resented until the mouse backs the runner or runs" {
  free_ride = past_night([4; 5], :pip)
  closed = meeting([4; 5], [:pass, :pass, offer(:sloe, 1), offer(:pip, 1), :pass], [:sloe; 5])
  paid = Report(closed, :sloe, [3, 3, 3, 3], [Hand { first: 2, second: 2 }; 5])
  nights = Mouse.all.map(mouse => Reputation([free_ride, free_ride, paid], mouse).stingy_nights)
  expect nights == [3, 1, 0, 3, 0]
  expect Reputation([free_ride, free_ride], :you).grudge() == 2.0
}

test "a pledge to a mouse who isn't sent doesn't clear a miser's name" {
  closed = meeting([4; 5], [:pass, :pass, offer(:pip, 1), :pass, :pass], [:sloe; 5])
  token = Report(closed, :sloe, [3, 3, 3, 3], [Hand { first: 2, second: 2 }; 5])
  expect Reputation([token, token], :you).stingy_nights == 2
}

test "helping clears the count whatever the amount or the dice, and nothing else does" {
  (said, runner, count) = each(
    (Statement.pass, Mouse.you, 0),
    (offer(:pip, 1), Mouse.you, 0),
    (offer(:sloe, 1), Mouse.sloe, 0),
    (offer(:sloe, 6), Mouse.sloe, 0),
    (offer(:pip, 6), Mouse.sloe, 4),
    (Statement.pass, Mouse.sloe, 4),
  )

  closed = meeting([4; 5], [:pass, :pass, said, :pass, :pass], [runner; 5])
  tonight = Report(closed, runner, [1, 1, 1, each(0, 3)], [Hand { first: 2, second: 2 }; 5])
  free_rides = List.filled(3, past_night([4; 5], :pip))
  expect Reputation(free_rides + [tonight], :you).stingy_nights == count
}
