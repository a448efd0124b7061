// Ways to set up a game, which several files of tests share.
import ./cards { Speed }
import ./council { Council, Statement }
import ./larder { Larder, Pledge }
import ./mice { Mouse }
import ./nights { Night }

pub fn offer(to: Mouse, amount: Int) -> Statement { :pledge(Pledge { to, amount }) }

pub const no_pledges: [Statement; 5] = [:pass; 5]

// A council that has heard these statements. Each list is in the order that the mice speak.
pub fn meeting(
  claims: [Speed],
  pledges: [Statement] = [],
  ballots: [Mouse] = [],
  night: Night = 1,
) -> Council {
  var heard = Council(night, Larder())
  for speed in claims { expect heard.hear(:declare(speed)) }
  for pledge in pledges { expect heard.hear(pledge) }
  for candidate in ballots { expect heard.hear(:vote(candidate)) }
  heard
}
