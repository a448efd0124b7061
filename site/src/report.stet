// What everyone knows about a night once its run is over.
import ./cards { Hand }
import ./council { Council }
import ./dice { Face }
import ./larder { Larder }
import ./mice { Mouse, mouse_count }

pub type Report {
  pub readonly council: Council,
  pub readonly runner: Mouse,
  pub readonly rolled: List<Face>,
  pub readonly is_belled: Bool,
  shown: [Hand?; mouse_count],
}

// The run exposes the runner's cards, beside any that were called. If it fails, the colony demands
// to see everyone's.
pub fn Report.new(
  take council: Council,
  runner: Mouse,
  take rolled: List<Face>,
  hands: [Hand; mouse_count],
) -> Report {
  claim result.council == council and result.runner == runner and result.rolled == rolled
  claim result.is_belled == (rolled.sum() >= council.distance())
  claim every mouse: Mouse {
    if mouse == runner or council.call?.accused == mouse or not result.is_belled {
      result.shown_by(mouse) == hands[mouse.seat()]
    } else {
      result.shown_by(mouse) is none
    }
  }

  is_belled = rolled.sum() >= council.distance()
  var shown: [Hand?; mouse_count] = [none; mouse_count]
  for seat, mouse in Mouse.all {
    is_called = council.face_up(mouse) is not none
    if mouse == runner or is_called or not is_belled { shown[seat] = hands[seat] }
  }

  Report { council, runner, rolled, is_belled, shown }
}

// Rivals read whole reports, so no part of one may depend on the cards that stayed hidden.
pub proof fn reports_keep_secrets(
  council: Council,
  runner: Mouse,
  rolled: List<Face>,
  a: [Hand; mouse_count],
  b: [Hand; mouse_count],
) {
  require rolled.sum() >= council.distance() and a[runner.seat()] == b[runner.seat()]
  claim identical(Report(council, runner, rolled, a), Report(council, runner, rolled, b))
}

pub fn Report.shown_by(self, mouse: Mouse) -> Hand? { @shown[mouse.seat()] }

// How much swifter a mouse claimed to be than it was, if its cards were shown. That's 0 for the
// truth, and negative for a mouse who played slow.
pub fn Report.exaggeration(self, mouse: Mouse) -> Int? {
  claimed = try @council.claim_of(mouse)
  hand = try @shown_by(mouse)
  claimed - hand.speed()
}

// Whether the runner's boast came off.
pub fn Report.has_nerve(self) -> Bool {
  @is_belled
    and @shown_by(@runner) is some(hand)
    and @council.is_uncalled_boast(@runner, hand.speed())
}

fn Report.larder_after_run(self) -> Larder {
  if @is_belled {
    @council.larder.after_success(@runner, has_nerve: @has_nerve())
  } else {
    @council.larder.after_failure(@runner)
  }
}

// Any forfeit is paid last.
pub fn Report.larder_after(self) -> Larder {
  call = @council.call else return @larder_after_run()
  @larder_after_run().after_forfeit(call.forfeit())
}

// How much the loser of the night's call really paid.
pub fn Report.forfeit_paid(self) -> Int {
  loser = (@council.call else return 0).forfeit().loser
  @larder_after_run().held(loser) - @larder_after().held(loser)
}

pub fn Report.gain(self, mouse: Mouse) -> Int {
  @larder_after().held(mouse) - @council.larder.held(mouse)
}
