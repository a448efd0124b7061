// Councils and reports for tests, made directly and with whatever cards a test needs. To play a
// real game from its seed, see stories.tests.
import ./cards { Hand, Speed }
import ./council { Council, Statement }
import ./larder { Larder, Pledge }
import ./mice { Mouse }
import ./nights { Night }
import ./report { Report }

pub fn offer(to: Mouse, amount: Int) -> Statement { :pledge(Pledge { to, amount }) }

pub const no_pledges: [Statement; 5] = [:pass; 5]

// Everyone's speed is 4.
pub const fours = [Hand { first: 1, second: 3 }; 5]

// A council that has heard these statements. Each list is in the order that the mice speak.
pub fn meeting(
  claims: [Speed],
  pledges: [Statement] = [],
  ballots: [Mouse] = [],
  night: Night = 1,
  larder: Larder = Larder(),
  hands: [Hand; 5] = fours,
) -> Council {
  var heard = Council(night, larder)
  for speed in claims { expect heard.hear(:declare(speed), hands) }
  for pledge in pledges { expect heard.hear(pledge, hands) }
  for candidate in ballots { expect heard.hear(:vote(candidate), hands) }
  heard
}

// A first night on which every mouse had a speed of 4, and the runner got to the cat or didn't.
pub fn past_night(claims: [Speed], runner: Mouse, is_belled: Bool = true) -> Report {
  closed = meeting(claims, no_pledges, [runner; 5])
  Report(closed, runner, [2, 1, 1, if is_belled { 1 } else { 0 }], fours)
}
