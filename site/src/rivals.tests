// A rival's single choices. Its play over many games is in whole_games.tests and balance.tests.
import ./cards { Hand }
import ./council { Council }
import ./helpers { fours, meeting, no_pledges, offer, past_night }
import ./nights { Night }
import ./report { Report }
import ./stories { Story, said }

// What a simulated player pledges or votes when it copies Nettle. It's here, and not in
// players.tests, since only this file can reach a rival's private choices.
pub fn as_nettle(outlook: Outlook) -> Statement {
  if outlook.council.round() == :ballots { return decide(outlook, 1.0) }
  if choose_pledge(outlook) is some(pledge) { :pledge(pledge) } else { :pass }
}

// The speaker's outlook, where it's too slow to want to go.
fn facing(take council: Council, take reports: List<Report> = []) -> Outlook {
  Outlook { me: council.speaker() else panic("it's closed"), speed: 2, council, reports }
}

// On how many of 1,000 evenly spread whims a rival with a speed of 4 lies.
fn lies_told(me: Mouse, reports: [Report]) -> Int {
  outlook = Outlook { me, speed: 4, council: meeting([]), reports }
  List.filled_by(1000, at => choose_claim(outlook, F64(at + 1) / 1001.0)).count(said => said != 4)
}

test "a rival who has been caught lying lies less often, but never stops" {
  me = each(Mouse.bramble, :pip, :nettle, :sloe)
  (caught, unseen) = (past_night([6; 5], me), past_night([6; 5], :you))
  expect lies_told(me, [unseen]) == lies_told(me, [])
  expect 0 < lies_told(me, List.filled(6, caught)) < lies_told(me, [caught]) < lies_told(me, [])
}

test "a rival backs the swiftest claim" {
  expect choose_pledge(facing(meeting([2, 4, 4, 6, 4]))) == Pledge { to: :nettle, amount: 2 }
  expect choose_ballot(facing(meeting([2, 4, 4, 6, 4], no_pledges))) == :nettle
}

test "a rival counts the larger raid when it weighs a ballot for the mouse that it has backed" {
  passed = facing(meeting([2, 4, 4, 6, 4], no_pledges))
  backed = facing(meeting([2, 4, 4, 6, 4], [offer(:you, 1), :pass, :pass, :pass, :pass]))
  extra = worth(backed, :you) - worth(passed, :you)
  expect (extra - backed.guessed_chance(:you)).abs() < 1e-9
  expect worth(backed, :nettle) == worth(passed, :nettle)

  // Loyalty alone wouldn't outweigh Nettle's claim.
  expect choose_ballot(passed) == :nettle and choose_ballot(backed) == :you
}

test "a rival counts its nerve when it weighs going itself, unless it's been called" {
  honest = facing(meeting([2, 4, 4, 6, 4], no_pledges))
  boasting = facing(meeting([4, 4, 4, 6, 4], no_pledges))
  called = facing(meeting([4, 4, 4, 6, 4], [:pass, :call(:bramble), :pass, :pass, :pass]))
  extra = worth(boasting, :bramble) - worth(honest, :bramble)
  expect (extra - 2.0 * dice.chance(2, 5)).abs() < 1e-9
  expect worth(called, :bramble) == worth(honest, :bramble)
}

test "a rival calls a known boaster when the total points to it, and not when the claims add up" {
  (boaster, claims) = each((Mouse.you, [2, 4, 6, 5, 5]), (Mouse.sloe, [2, 4, 5, 5, 6]))
  tonight = meeting(claims.map(speed => Speed(speed)))
  caught = List.filled(2, past_night([6; 5], boaster))
  expect decide(Outlook { ..facing(tonight, caught), speed: 5 }, 0.0) == :call(boaster)
  expect choose_call(facing(meeting([2, 4, 6, 4, 4]), caught)) is none
  expect choose_call(facing(tonight)) is none
}

test "after a call, a rival pledges and votes by the speed that was shown" {
  (card, favorite) = each((3, Mouse.nettle), (1, Mouse.sloe))
  var hands = copy fours
  hands[Mouse.nettle.seat()] = Hand { first: card, second: card }

  (claims, pledges) = (
    [3, 2, 4, 6, 5].map(speed => Speed(speed)),
    [Statement.call(:nettle), :pass, :pass, :pass, :pass],
  )
  expect choose_pledge(facing(meeting(claims, pledges[..1], hands: hands)))?.to == favorite
  expect choose_ballot(facing(meeting(claims, pledges, [:you], hands: hands))) == favorite
}

test "a rival who votes after a shout sees its four votes" {
  (ballot, choice) = each((Statement.vote(:you), Mouse.nettle), (Statement.shout(:you), Mouse.you))
  var open = meeting([4, 2, 4, 6, 4], no_pledges, [:you, :pip])
  expect open.hear(ballot, fours) and open.hear(:vote(:nettle), fours)

  // Sloe's ballot could bring Nettle level with 4 votes, but not with 6.
  expect choose_ballot(facing(open)) == choice
}

test "a rival stops paying a mouse who was caught boasting" {
  tonight = meeting([2, 3, 6, 5, 4])
  expect choose_pledge(facing(tonight, [past_night([4; 5], :you)]))?.to == :you
  expect choose_pledge(facing(tonight, [past_night([4, 4, 6, 4, 4], :you)]))?.to == :nettle
}

test "a rival votes to send a mouse who was caught shirking" {
  tonight = meeting([2, 4, 4, 5, 5], no_pledges)
  expect choose_ballot(facing(tonight, [past_night([4; 5], :you)])) != :you
  expect choose_ballot(facing(tonight, [past_night([4, 4, 2, 4, 4], :you)])) == :you
}

// A first night on which `runner` belled the cat, and all the others but `miser` paid it 2.
fn paid_night(runner: Mouse, miser: Mouse? = none) -> Report {
  pledges = Mouse.all.map(mouse => if mouse == runner or mouse == miser {
    Statement.pass
  } else {
    offer(runner, 2)
  })

  Report(
    meeting([4; 5], pledges, [runner; 5]),
    runner,
    [3, 3, 3, 3],
    [Hand { first: 2, second: 2 }; 5],
  )
}

test "of two mice who are otherwise alike, a rival votes to send the richer" {
  rich = each(Mouse.you, Mouse.nettle)
  tonight = meeting([2, 3, 6, 6, 3], no_pledges, larder: paid_night(rich).larder_after())
  expect choose_ballot(facing(tonight)) == rich
}

test "of two mice who are otherwise alike, a rival votes to send the one who didn't pledge" {
  miser = each(Mouse.you, Mouse.nettle)
  tonight = meeting([2, 3, 6, 6, 3], no_pledges)
  expect choose_ballot(facing(tonight, [paid_night(:pip, miser: miser)])) == miser
}

test "a rival pays less to a runner that it resents" {
  (miser, amount) = each((Mouse.sloe, 2), (Mouse.you, 1))
  nights = List.filled(2, paid_night(:pip, miser: miser))
  expect choose_pledge(facing(meeting([2, 2, 6, 2, 2], night: 6), nights))
    == Pledge { to: :you, amount }
}

test "a swift rival would rather stay home, until the purse is large enough" {
  unpaid = meeting([5, 5, 3, 3, 4], no_pledges)
  paid = meeting([5, 5, 3, 3, 4], [:pass, :pass, offer(:bramble, 4), :pass, :pass])
  trusted = [past_night([4; 5], :pip), past_night([4; 5], :pip), past_night([4; 5], :bramble)]
  expect choose_ballot(Outlook { ..facing(unpaid, trusted), speed: 5 }) != :bramble
  expect choose_ballot(Outlook { ..facing(paid, trusted), speed: 5 }) == :bramble
}

test "a lie on the first night can still decide a ballot on the seventh" {
  (first_claim, candidate) = each((5, Mouse.nettle), (2, Mouse.you))

  // The player is sent on the first night with a speed of 5. No other claim is a lie until the
  // last.
  var story = Story(1)
  story = story.night(:you, claims: [4, 4, first_claim, 2, 5], pledges: story.all_backing(:you))
  for runner in [Mouse.bramble, :pip, :nettle, :pip, :bramble] {
    story = story.night(runner, pledges: story.all_backing(runner))
  }

  game = story.rest().then(said([4; 5], no_pledges, [:pip; 2])).game
  expect game.council.night == 7
  expect game.council.speaker() == :nettle and next_statement(game) == :vote(candidate)
}

test "a long shot is a run whose chance is under 25%" {
  (speed, distance) = (each(slowest..=swiftest), nights.distance(each(1..=7)))
  expect is_long_shot(speed, distance) == (dice.chance(speed, distance) < 0.25)
}

// Six nights on which the player was caught boasting, and enough runs failed to leave `candles`.
fn bitter_past(candles: Int) -> List<Report> {
  List.filled_by(6, at => past_night([4, 4, 6, 4, 4], :you, is_belled: at >= 3 - candles))
}

// A meeting as far as Nettle's ballot. Everyone has claimed 6, and the first rival to speak has
// called `accused`. The others have pledged `purse` to it if they could, and voted for it.
fn after_call(night: Night, accused: Mouse, speed: Speed, purse: Int = 0) -> Council {
  var hands = copy fours
  hands[accused.seat()] = Hand { first: speed / 2, second: speed - speed / 2 }
  var council = meeting([6; 5], night: night, hands: hands)
  while council.round() == :pledges {
    expect [Statement.call(accused), offer(accused, purse), :pass].any(
      said => council.hear(said, hands)
    )
  }

  while council.speaker() != :nettle { expect council.hear(:vote(accused), hands) }
  council
}

test "a grudge sends a face-up liar, unless it's the last candle and its chance is under 25%" {
  (candles, night, speed) = (each(1, 2), each(5..=7), each(2..=4))
  outlook = facing(after_call(night, :you, speed), bitter_past(candles))
  is_ruled_out = candles == 1 and (speed == 2 or (speed == 3 and night != 6))
  expect (choose_ballot(outlook) == :you) == not is_ruled_out
}

test "on the last candle, a rival would rather waste its ballot than back a face-up 2, even itself" {
  (accused, night) = (each(Mouse.all), each(3..=7))
  council = after_call(night, accused, 2, purse: 6)
  expect council.votes(accused) >= 12
  expect choose_ballot(facing(council, bitter_past(2))) == accused
  expect choose_ballot(facing(council, bitter_past(1))) != accused
}

test "on the last candle, a rival pledges to a mouse that it resents sooner than to a face-up 2" {
  (candles, favorite) = each((2, Mouse.sloe), (1, Mouse.you))
  var hands = copy fours
  hands[Mouse.sloe.seat()] = Hand { first: 1, second: 1 }
  council = meeting([4, 5, 6, 2, 4], [:call(:sloe), :pass], night: 7, hands: hands)

  // Only Sloe has been truthful, or helped.
  past = List.filled_by(6, at => past_night([2, 2, 2, 2, 4], :sloe, is_belled: at >= 3 - candles))
  expect choose_pledge(Outlook { ..facing(council, past), speed: 6 })?.to == favorite
}
