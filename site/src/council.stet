// One night's meeting, which goes round three times: for claims, for pledges and for ballots. All
// of it is public, so the only cards that it keeps are those that a call has turned face up.
import json { Json }
import ./cards { Hand, Speed }
import ./honesty { judge }
import ./larder { Forfeit, Larder, Pledge, least_to_call, shout_price }
import ./mice { Mouse, mouse_count }
import ./nights { Night }

// A ballot is worth this many votes, and each piece of pledged cheese buys one more.
pub const ballot_weight = 2

// A ballot that's shouted is worth this many instead.
pub const shout_weight = 4

const turns_a_night = 3 * mouse_count

pub type Round = claims | pledges | ballots

pub type Statement =
  | declare(Speed)
  | pledge(Pledge)
  | call(Mouse)
  | pass
  | vote(Mouse)
  | shout(Mouse)

pub Statement is Json

// One mouse has called another's claim a bluff. `hand` is the accused's.
pub data Call { caller: Mouse, accused: Mouse, claimed: Speed, hand: Hand }

pub fn Call.is_right(self) -> Bool { judge(@claimed, @hand.speed()).is_lie() }

pub fn Call.forfeit(self) -> Forfeit {
  if @is_right() {
    Forfeit { loser: @accused, winner: @caller }
  } else {
    Forfeit { loser: @caller, winner: @accused }
  }
}

pub type Council {
  pub readonly night: Night,
  pub readonly larder: Larder,
  claims: [Speed?; mouse_count] = [none; mouse_count],
  pub readonly call: Call? = none,
  ballots: [Mouse?; mouse_count] = [none; mouse_count],
  shouter: Mouse? = none,
  pub readonly turns_taken: Size = 0,
}
  claim @turns_taken <= turns_a_night
  // Nothing is down for a mouse before its turn, and nobody gets out of claiming or voting.
  claim every mouse: Mouse {
    (@claims[mouse.seat()] is not none) == (@turns_taken > turn_for(@night, mouse, :claims))
  }
  claim every mouse: Mouse {
    @larder.pledge_by(mouse) is none or @turns_taken > turn_for(@night, mouse, :pledges)
  }
  claim every mouse: Mouse {
    (@ballots[mouse.seat()] is not none) == (@turns_taken > turn_for(@night, mouse, :ballots))
  }
  // A call is about another mouse's claim, and takes the place of the caller's pledge.
  claim if @call is some(call) {
    call.caller != call.accused
      and @claims[call.accused.seat()] == call.claimed
      and @turns_taken > turn_for(@night, call.caller, :pledges)
      and @larder.pledge_by(call.caller) is none
  }
  // Only the player shouts, and only as their one ballot of the night.
  claim if @shouter is some(mouse) { mouse == :you and @ballots[mouse.seat()] is not none }

// How many of the night's turns come before this mouse's turn in a round.
fn turn_for(night: Night, mouse: Mouse, round: Round) -> Int {
  Int(round) * mouse_count + nights.turn_of(night, mouse)
}

pub fn Council.new(night: Night, take larder: Larder) -> Council {
  proved require every mouse: Mouse { larder.pledge_by(mouse) is none }
  claim result.night == night and result.larder == larder and result.turns_taken == 0
  claim every mouse: Mouse { result.held_at_dusk(mouse) == larder.held(mouse) }

  Council { night, larder }
}

pub fn Council.distance(self) -> Int { nights.distance(@night) }

pub fn Council.claim_of(self, mouse: Mouse) -> Speed? { @claims[mouse.seat()] }

pub fn Council.ballot_of(self, mouse: Mouse) -> Mouse? { @ballots[mouse.seat()] }

pub fn Council.has_shouted(self, mouse: Mouse) -> Bool { @shouter == mouse }

// How many votes a mouse's ballot is worth.
pub fn Council.weight_of(self, voter: Mouse) -> Int {
  if @has_shouted(voter) { shout_weight } else { ballot_weight }
}

// What a mouse held as the night began, which is before it paid for any shout.
pub fn Council.held_at_dusk(self, mouse: Mouse) -> Int {
  @larder.held(mouse) + (if @has_shouted(mouse) { shout_price } else { 0 })
}

pub fn Council.total_claimed(self) -> Int { @claims.sum(speed => speed else 0) }

// Whether the last ballot has been cast.
pub fn Council.is_closed(self) -> Bool { @turns_taken >= turns_a_night }

pub fn Council.round(self) -> Round {
  match @turns_taken / mouse_count {
    0 => :claims
    1 => :pledges
    else => :ballots
  }
}

// Whose turn it is, unless the council is closed.
pub fn Council.speaker(self) -> Mouse? {
  // Someone has the floor until every ballot is in, and it's never a mouse who has had its say.
  claim (result is none) == (every mouse: Mouse { @ballot_of(mouse) is not none })
  claim if result is some(mouse) { turn_for(@night, mouse, @round()) == @turns_taken }

  if @is_closed() { none } else { nights.speaker(@night, @turns_taken) }
}

pub fn Council.last_speaker(self) -> Mouse? {
  if @turns_taken == 0 { none } else { nights.speaker(@night, @turns_taken - 1) }
}

pub fn Council.has_spoken(self, mouse: Mouse, round: Round) -> Bool {
  @turns_taken > turn_for(@night, mouse, round)
}

// A mouse's cards, if tonight's call has turned them over.
pub fn Council.face_up(self, mouse: Mouse) -> Hand? {
  claim result == if @call?.accused == mouse { @call?.hand } else { none }

  if @call is some(call) and call.accused == mouse { call.hand } else { none }
}

// Whether a mouse has claimed anything but `speed`, which is the one that it really has.
pub fn Council.has_lied(self, mouse: Mouse, speed: Speed) -> Bool {
  @claim_of(mouse) is some(claimed) and judge(claimed, speed).is_lie()
}

// Whether a mouse with this speed would earn the reward for nerve by belling the cat.
pub fn Council.is_uncalled_boast(self, mouse: Mouse, speed: Speed) -> Bool {
  @face_up(mouse) is none and @claim_of(mouse) is some(claimed) and judge(claimed, speed) == :boast
}

// Tonight's call, if nobody has spoken since.
pub fn Council.fresh_call(self) -> Call? {
  call = try @call
  if @turns_taken == turn_for(@night, call.caller, :pledges) + 1 { call } else { none }
}

// Whether a mouse could call a bluff, if this were its turn to pledge.
pub fn Council.may_call(self, mouse: Mouse) -> Bool {
  @call is none and @larder.held(mouse) >= least_to_call
}

// Whether a mouse could shout, if this were its turn to vote.
pub fn Council.may_shout(self, mouse: Mouse) -> Bool {
  mouse == :you and @larder.unpledged(mouse) >= shout_price
}

// What a mouse may say when it has the floor.
spec fn is_in_order(council: Council, mouse: Mouse, statement: Statement) -> Bool {
  (round, held) = (council.round(), council.larder.held(mouse))
  match statement {
    :declare(_) => round == :claims
    :pledge(pledge) => round == :pledges and pledge.to != mouse and 1 <= pledge.amount <= held
    :call(accused) => round == :pledges and accused != mouse and council.call is none and held >= 2
    :pass => round == :pledges
    :vote(_) => round == :ballots
    :shout(_) => round == :ballots
      and mouse == :you
      and held > (council.larder.pledge_by(mouse)?.amount else 0)
  }
}

// Hears the mouse whose turn it is. Returns false if what it says is out of order.
pub fn Council.hear(edit self, statement: Statement, hands: [Hand; mouse_count]) -> Bool {
  spec earlier = old self

  // The turn. A statement that's heard uses up one, and one that's refused changes nothing.
  claim if result { @turns_taken == earlier.turns_taken + 1 } else { identical(self, earlier) }
  claim @night == earlier.night

  // Whatever is in order is heard, and nothing else. Nothing is, once the last ballot is in.
  claim result == (earlier.speaker() is some(mouse) and is_in_order(earlier, mouse, statement))

  // Each record below is changed only by its own kind of statement, only for the mouse who spoke,
  // and just as it was said.

  // Claims.
  claim every mouse: Mouse {
    if result and earlier.speaker() == mouse and statement is :declare(speed) {
      @claim_of(mouse) == speed
    } else {
      @claim_of(mouse) == earlier.claim_of(mouse)
    }
  }

  // Pledges. None can be taken back.
  claim every mouse: Mouse {
    if result and earlier.speaker() == mouse and statement is :pledge(pledge) {
      @larder.pledge_by(mouse) == pledge and earlier.larder.pledge_by(mouse) is none
    } else {
      @larder.pledge_by(mouse) == earlier.larder.pledge_by(mouse)
    }
  }

  // The call. It turns over no cards but the accused's, and nothing turns them back.
  claim if result and statement is :call(accused) {
    @call?.caller == earlier.speaker() and @face_up(accused) == hands[accused.seat()]
  } else {
    @call == earlier.call
  }

  // Ballots.
  claim every mouse: Mouse {
    if result and earlier.speaker() == mouse and statement is :vote(choice) | :shout(choice) {
      @ballot_of(mouse) == choice
    } else {
      @ballot_of(mouse) == earlier.ballot_of(mouse)
    }
  }

  // Shouts. One costs the player 1, and nothing else that's said moves any cheese.
  claim every mouse: Mouse {
    if result and statement is :shout(_) and mouse == :you {
      @has_shouted(mouse) and @larder.held(mouse) == earlier.larder.held(mouse) - 1
    } else {
      @has_shouted(mouse) == earlier.has_shouted(mouse)
        and @larder.held(mouse) == earlier.larder.held(mouse)
    }
  }

  claim every mouse: Mouse { @held_at_dusk(mouse) == earlier.held_at_dusk(mouse) }

  speaker = @speaker() else return false
  match (@round(), statement) {
    (:claims, :declare(speed)) => @claims[speaker.seat()] = speed
    (:pledges, :pledge(pledge)) => if not @larder.pledge(speaker, pledge) { return false }
    (:pledges, :call(accused)) if accused != speaker and @may_call(speaker) => {
      claimed = @claim_of(accused) else panic("everyone claims before anyone pledges")
      @call = Call { caller: speaker, accused, claimed, hand: hands[accused.seat()] }
    }
    (:pledges, :pass) => {}
    (:ballots, :vote(candidate)) => @ballots[speaker.seat()] = candidate
    (:ballots, :shout(candidate)) if @may_shout(speaker) => {
      @larder.pay_for_shout(speaker)
      @ballots[speaker.seat()] = candidate
      @shouter = speaker
    }
    else => return false
  }

  @turns_taken += 1
  true
}

// The council once it has heard a statement, unless it refuses it. A claim can't call `hear`
// itself.
pub fn Council.after_hearing(self, statement: Statement, hands: [Hand; mouse_count]) -> Council? {
  var heard = self
  if heard.hear(statement, hands) { heard } else { none }
}

// Beside a plain ballot for the same mouse, a shout adds 2 votes to that mouse alone, and takes 1
// cheese from the player alone. It makes no pledge, and changes none.
pub proof fn shouts_buy_two_votes(council: Council, candidate: Mouse, hands: [Hand; mouse_count]) {
  claim if council.after_hearing(:shout(candidate), hands) is some(loud) {
    council.after_hearing(:vote(candidate), hands) is some(plain) and every mouse: Mouse {
      loud.votes(mouse) == plain.votes(mouse) + (if mouse == candidate { 2 } else { 0 })
        and loud.larder.held(mouse)
          == plain.larder.held(mouse) - (if mouse == :you { 1 } else { 0 })
        and loud.larder.pledge_by(mouse) == plain.larder.pledge_by(mouse)
    }
  }
}

// Rivals read the whole council, so no part of it may depend on cards that weren't called.
pub proof fn councils_keep_secrets(
  council: Council,
  statement: Statement,
  a: [Hand; mouse_count],
  b: [Hand; mouse_count],
) {
  require if statement is :call(accused) { a[accused.seat()] == b[accused.seat()] }
  claim identical(council.after_hearing(statement, a), council.after_hearing(statement, b))
}

pub fn Council.voters_for(self, candidate: Mouse) -> List<Mouse> {
  Mouse.all.filter(mouse => @ballot_of(mouse) == candidate)
}

pub fn Council.votes(self, candidate: Mouse) -> Int {
  spec ballots = Mouse.all.count(voter => @ballot_of(voter) == candidate)
  spec for_shout = if @has_shouted(:you) and @ballot_of(:you) == candidate { 2 } else { 0 }
  claim result == 2 * ballots + for_shout + @larder.purse(candidate)

  Mouse.all.sum(voter => if @ballot_of(voter) == candidate { @weight_of(voter) } else { 0 })
    + @larder.purse(candidate)
}

// A tie goes to the swifter claim, and then to whoever spoke first.
fn Council.beats(self, a: Mouse, b: Mouse) -> Bool {
  if @votes(a) != @votes(b) { return @votes(a) > @votes(b) }
  if @claim_of(a) != @claim_of(b) { return (@claim_of(a) else 0) > (@claim_of(b) else 0) }
  nights.turn_of(@night, a) < nights.turn_of(@night, b)
}

// The mouse who's ahead, and who's elected if the council is closed.
pub fn Council.leader(self) -> Mouse {
  claim every mouse: Mouse { @votes(mouse) <= @votes(result) }

  // However the votes fall, there's just one winner.
  claim every mouse: Mouse {
    mouse == result or (@beats(result, mouse) and not @beats(mouse, result))
  }

  // A tie goes to the swifter claim, and then to whoever spoke first.
  claim every mouse: Mouse {
    if mouse != result and @votes(mouse) == @votes(result) and @claim_of(mouse) is some(theirs) {
      @claim_of(result) is some(winning)
        and (winning > theirs
          or (winning == theirs and nights.turn_of(@night, result) < nights.turn_of(@night, mouse)))
    }
  }

  // Nobody is sent to the cat unless someone voted for it, or pledged to it.
  claim if @is_closed() {
    any mouse in Mouse.all {
      @ballot_of(mouse) == result or @larder.pledge_by(mouse)?.to == result
    }
  }

  var best = Mouse.bramble
  for seat, mouse in Mouse.all {
    invariant every other: Mouse { other.seat() >= seat or other == best or @beats(best, other) }

    if @beats(mouse, best) { best = mouse }
  }

  best
}
