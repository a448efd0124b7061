// What everyone knows about a night once its run is over.
import ./cards { Hand }
import ./council { Council }
import ./dice { Face }
import ./larder { Larder }
import ./mice { Mouse, mouse_count }
import ./reputation

pub type Report {
  pub readonly council: Council,
  pub readonly runner: Mouse,
  pub readonly rolled: List<Face>,
  pub readonly is_belled: Bool,
  shown: [Hand?; mouse_count],
}

// The run exposes the runner's cards, beside any that were called. If it fails, the colony demands
// to see everyone's.
pub fn Report.new(
  take council: Council,
  runner: Mouse,
  take rolled: List<Face>,
  hands: [Hand; mouse_count],
) -> Report {
  claim result.council == council and result.runner == runner and result.rolled == rolled
  claim result.is_belled == (rolled.sum() >= council.distance())
  claim every mouse: Mouse {
    if mouse == runner or not result.is_belled {
      result.shown_by(mouse) == hands[mouse.seat()]
    } else {
      result.shown_by(mouse) == council.face_up(mouse)
    }
  }

  is_belled = rolled.sum() >= council.distance()
  var shown: [Hand?; mouse_count] = [none; mouse_count]
  for seat, mouse in Mouse.all {
    shown[seat] = if mouse == runner or not is_belled {
      hands[seat]
    } else {
      council.face_up(mouse)
    }
  }

  Report { council, runner, rolled, is_belled, shown }
}

// Rivals read whole reports, so no part of one may depend on the cards that stayed hidden.
pub proof fn reports_keep_secrets(
  council: Council,
  runner: Mouse,
  rolled: List<Face>,
  a: [Hand; mouse_count],
  b: [Hand; mouse_count],
) {
  require rolled.sum() >= council.distance() and a[runner.seat()] == b[runner.seat()]
  claim identical(Report(council, runner, rolled, a), Report(council, runner, rolled, b))
}

// The cheese for a shout is gone for good. Beside a night with the same words and run but no shout,
// no mouse is better off at dawn, and belling the cat doesn't give the player's 1 back.
pub proof fn shouts_feed_nobody(loud: Report, plain: Report) {
  spec (paid, unpaid) = (loud.council.larder, plain.council.larder)

  require loud.runner == plain.runner and loud.is_belled == plain.is_belled
  require loud.shown == plain.shown and loud.council.call == plain.council.call
  require every mouse: Mouse {
    loud.council.claim_of(mouse) == plain.council.claim_of(mouse)
      and paid.pledge_by(mouse) == unpaid.pledge_by(mouse)
      and paid.held(mouse) == unpaid.held(mouse) - (if mouse == :you { 1 } else { 0 })
  }

  claim every mouse: Mouse {
    loud.larder_after().held(mouse) <= plain.larder_after().held(mouse)
  }

  claim if loud.is_belled {
    loud.larder_after_run().held(:you) == plain.larder_after_run().held(:you) - 1
  }
}

pub fn Report.shown_by(self, mouse: Mouse) -> Hand? { @shown[mouse.seat()] }

// Whether a mouse's cards were shown, and didn't bear out its claim.
pub fn Report.is_caught(self, mouse: Mouse) -> Bool {
  claim result == (reputation.exposed_lie(self, mouse) is not none)

  @shown_by(mouse) is some(hand) and @council.has_lied(mouse, hand.speed())
}

// Whether the runner's boast came off.
pub fn Report.has_nerve(self) -> Bool {
  @is_belled
    and @shown_by(@runner) is some(hand)
    and @council.is_uncalled_boast(@runner, hand.speed())
}

fn Report.larder_after_run(self) -> Larder {
  // Nerve is for a runner who claimed more than its speed, wasn't the one called, and got there.
  spec is_boast = @shown_by(@runner) is some(hand)
    and @council.claim_of(@runner) is some(claimed)
    and claimed > hand.speed()
  spec is_called = @council.call?.accused == @runner
  claim result
    == if @is_belled {
      @council.larder.after_success(@runner, has_nerve: is_boast and not is_called)
    } else {
      @council.larder.after_failure(@runner)
    }

  if @is_belled {
    @council.larder.after_success(@runner, has_nerve: @has_nerve())
  } else {
    @council.larder.after_failure(@runner)
  }
}

pub fn Report.larder_after(self) -> Larder {
  spec settled = @larder_after_run()
  claim every mouse: Mouse { result.pledge_by(mouse) is none }

  // Last of all, a liar pays its caller, or a mistaken caller pays the accused, as far as it can.
  claim if @council.call is some(call) {
    has_lied = @council.claim_of(call.accused) != call.hand.speed()
    won = if has_lied {
      min(settled.held(call.accused), 2)
    } else {
      -min(settled.held(call.caller), 2)
    }

    result.held(call.caller) == settled.held(call.caller) + won
      and result.held(call.accused) == settled.held(call.accused) - won
  }

  claim every mouse: Mouse {
    @council.call?.caller == mouse
      or @council.call?.accused == mouse
      or result.held(mouse) == settled.held(mouse)
  }

  call = @council.call else return @larder_after_run()
  @larder_after_run().after_forfeit(call.forfeit())
}

// How much the loser of the night's call really paid.
pub fn Report.forfeit_paid(self) -> Int {
  loser = (@council.call else return 0).forfeit().loser
  @larder_after_run().held(loser) - @larder_after().held(loser)
}

// A mouse's change over the whole night.
pub fn Report.gain(self, mouse: Mouse) -> Int {
  @larder_after().held(mouse) - @council.held_at_dusk(mouse)
}
