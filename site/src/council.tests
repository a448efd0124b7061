import ./helpers { meeting, no_pledges, offer }

test "a ballot is two votes, and enough cheese can outvote a majority" {
  closed = meeting(
    [4, 4, 4, 4, 4],
    [offer(:sloe, 3), :pass, :pass, :pass, :pass],
    [:sloe, :sloe, :pip, :pip, :pip],
  )
  expect Mouse.all.map(mouse => closed.votes(mouse)) == [0, 6, 0, 0, 7]
  expect closed.voters_for(:pip) == [:you, :nettle, :sloe]
  expect closed.is_closed() and closed.leader() == :sloe
}

test "a tie goes to the swifter claim" {
  expect meeting([4, 4, 4, 5, 4], no_pledges, Mouse.all).leader() == :nettle
}

test "a tie between equal claims goes to whoever spoke first" {
  expect meeting([4; 5], no_pledges, Mouse.all, night: 1).leader() == :bramble
  expect meeting([4; 5], no_pledges, Mouse.all, night: 5).leader() == :sloe
}

test "each statement belongs to the mouse whose turn it was" {
  open = meeting([6, 2, 3], night: 4)
  expect Mouse.all.map(mouse => open.claim_of(mouse)) == [3, none, none, 6, 2]
  expect open.speaker() == :pip and open.total_claimed() == 11
  expect open.has_spoken(:bramble, :claims) and not open.has_spoken(:pip, :claims)
}

test "a statement is refused outside its round" {
  var open = meeting([4])
  expect not open.hear(each(:pass, offer(:you, 1), :vote(:you)))
  open = meeting([4; 5])
  expect not open.hear(:declare(4)) and not open.hear(:vote(:you))
  open = meeting([4; 5], no_pledges)
  expect not open.hear(:pass) and not open.hear(offer(:you, 1))
}

test "a refused pledge doesn't use up the turn" {
  var open = meeting([4; 5])
  expect not open.hear(offer(:pip, 7))
  expect open.hear(offer(:pip, 6))
  expect open.larder.promised(:bramble, :pip) == 6
}

test "votes bought with cheese tie with ballots, and a swift claim is no help to a mouse behind" {
  pledges = [:pass, :pass, :pass, :pass, offer(:nettle, 4)]
  ballots = [Mouse.pip, :pip, :you, :bramble, :sloe]
  expect meeting([6, 3, 6, 4, 6], pledges, ballots).leader() == :nettle
  expect meeting([6, 4, 6, 4, 6], pledges, ballots).leader() == :pip
}
