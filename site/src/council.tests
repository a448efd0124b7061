import ./helpers { fours, meeting, no_pledges, offer }

test "a ballot is two votes, and enough cheese can outvote a majority" {
  closed = meeting(
    [4, 4, 4, 4, 4],
    [offer(:sloe, 3), :pass, :pass, :pass, :pass],
    [:sloe, :sloe, :pip, :pip, :pip],
  )
  expect Mouse.all.map(mouse => closed.votes(mouse)) == [0, 6, 0, 0, 7]
  expect closed.voters_for(:pip) == [:you, :nettle, :sloe]
  expect closed.is_closed() and closed.leader() == :sloe
}

test "a tie goes to the swifter claim" {
  expect meeting([4, 4, 4, 5, 4], no_pledges, Mouse.all).leader() == :nettle
}

test "a tie between equal claims goes to whoever spoke first" {
  expect meeting([4; 5], no_pledges, Mouse.all, night: 1).leader() == :bramble
  expect meeting([4; 5], no_pledges, Mouse.all, night: 5).leader() == :sloe
}

test "each statement belongs to the mouse whose turn it was" {
  open = meeting([6, 2, 3], night: 4)
  expect Mouse.all.map(mouse => open.claim_of(mouse)) == [3, none, none, 6, 2]
  expect open.speaker() == :pip and open.total_claimed() == 11
  expect open.has_spoken(:bramble, :claims) and not open.has_spoken(:pip, :claims)
}

test "a statement is refused outside its round" {
  var open = meeting([4])
  expect not open.hear(each(:pass, offer(:you, 1), :vote(:you)), fours)
  open = meeting([4; 5])
  expect not open.hear(:declare(4), fours) and not open.hear(:vote(:you), fours)
  open = meeting([4; 5], no_pledges)
  expect not open.hear(:pass, fours) and not open.hear(offer(:you, 1), fours)
}

test "a refused pledge doesn't use up the turn" {
  var open = meeting([4; 5])
  expect not open.hear(offer(:pip, 7), fours)
  expect open.hear(offer(:pip, 6), fours)
  expect open.larder.promised(:bramble, :pip) == 6
}

test "votes bought with cheese tie with ballots, and a swift claim is no help to a mouse behind" {
  pledges = [:pass, :pass, :pass, :pass, offer(:nettle, 4)]
  ballots = [Mouse.pip, :pip, :you, :bramble, :sloe]
  expect meeting([6, 3, 6, 4, 6], pledges, ballots).leader() == :nettle
  expect meeting([6, 4, 6, 4, 6], pledges, ballots).leader() == :pip
}

test "a call turns over just the accused's cards, buys no vote, and leaves the pledges standing" {
  open = meeting([6, 4, 4, 4, 4], [offer(:sloe, 2), offer(:bramble, 1), :call(:bramble)])
  expect open.call == Call { caller: :you, accused: :bramble, claimed: 6, hand: fours[0] }
  expect Mouse.all.filter(mouse => open.face_up(mouse) is not none) == [:bramble]
  expect Mouse.all.map(mouse => open.votes(mouse)) == [1, 0, 0, 0, 2]
  expect Mouse.all.all(mouse => open.larder.held(mouse) == 6) and open.speaker() == :nettle
}

test "any difference from the claim makes a call right" {
  claimed = each(2..=6)
  expect meeting([4, claimed, 4, 4, 4], [:call(:pip)]).call?.is_right() == (claimed != 4)
}

test "a call is refused outside the pledges, of the caller itself, or after another" {
  expect meeting([4]).after_hearing(:call(:bramble), fours) is none
  expect meeting([4; 5], no_pledges).after_hearing(:call(:pip), fours) is none
  expect meeting([4; 5]).after_hearing(:call(:bramble), fours) is none
  expect meeting([4; 5], [:call(:sloe)]).after_hearing(:call(each(Mouse.all)), fours) is none
}

test "a mouse can call with 2 cheese, but not with 1" {
  two = Larder().after_failure(:bramble).after_failure(:pip)
  one = two.after_failure(:pip)
  expect meeting([4; 5], larder: two).after_hearing(:call(:pip), fours) is not none
  expect meeting([4; 5], larder: one).after_hearing(:call(:pip), fours) is none
}

test "the accused still pledges and votes, and wins a tie by the claim that it made" {
  pledges = [:call(:sloe), :pass, :pass, :pass, offer(:pip, 2)]
  closed = meeting([4, 4, 5, 4, 6], pledges, [:bramble, :you, :sloe, :pip, :sloe])
  expect closed.votes(:pip) == 4 and closed.votes(:sloe) == 4 and closed.leader() == :sloe
}

// Bramble and Pip have voted for Nettle, and it's the player's turn.
fn before_players_ballot(pledge: Statement = :pass, larder: Larder = Larder()) -> Council {
  meeting([4; 5], [:pass, :pass, pledge, :pass, :pass], [:nettle; 2], larder: larder)
}

test "a shout is four votes for any candidate, and costs the player 1 that goes to nobody" {
  candidate = each(Mouse.all)
  var open = before_players_ballot()
  expect open.hear(:shout(candidate), fours) and open.speaker() == :nettle
  expect open.votes(candidate) == if candidate == :nettle { 8 } else { 4 }
  expect Mouse.all.sum(mouse => open.votes(mouse)) == 8
  expect Mouse.all.map(mouse => open.larder.held(mouse)) == [6, 6, 5, 6, 6]
  expect Mouse.all.all(mouse => open.larder.purse(mouse) == 0)
}

test "a shout is refused outside the ballots, and from a rival" {
  expect meeting([4; 2]).after_hearing(:shout(:pip), fours) is none
  expect meeting([4; 5], [:pass; 2]).after_hearing(:shout(:pip), fours) is none
  cast = List.filled(each(0, 1, 3, 4, 5), Mouse.pip)
  expect meeting([4; 5], no_pledges, cast).after_hearing(:shout(:pip), fours) is none
}

test "a shout can't be paid for with pledged cheese, or with none, but a plain ballot is free" {
  empty = Larder().after_failure(:you).after_failure(:you)
  expect before_players_ballot(pledge: offer(:sloe, 5)).after_hearing(:shout(:sloe), fours)
    is not none

  var open =
    each(before_players_ballot(pledge: offer(:pip, 6)), before_players_ballot(larder: empty))
  expect not open.hear(:shout(:sloe), fours)
  expect open.hear(:vote(:sloe), fours) and open.votes(:sloe) == 2
}
