// All that one mouse knows, and what it can work out from that. The only speeds here are its own,
// and any that tonight's call has shown.
import ./cards { Speed, pairs_making, slowest, swiftest, total_speed }
import ./council { Council }
import ./dice
import ./mice { Mouse }
import ./report { Report }
import ./reputation { Reputation }

pub data Outlook { me: Mouse, speed: Speed, council: Council, reports: List<Report> }

pub fn Outlook.others(self) -> List<Mouse> { Mouse.all.filter(mouse => mouse != @me) }

pub fn Outlook.reputation(self, mouse: Mouse) -> Reputation {
  Reputation.during(@council, @reports, mouse)
}

pub fn Outlook.known_speed(self, mouse: Mouse) -> Speed? {
  if mouse == @me { @speed } else { @council.face_up(mouse)?.speed() }
}

// The total of the claims, once those that are known to be lies are put right.
pub fn Outlook.corrected_total(self) -> Int {
  Mouse.all.sum(mouse => @known_speed(mouse) else @council.claim_of(mouse) else 0)
}

// The mice whose speeds this one doesn't know.
fn Outlook.hidden(self) -> List<Mouse> { Mouse.all.filter(mouse => @known_speed(mouse) is none) }

fn Outlook.hidden_total(self) -> Int {
  total_speed - Mouse.all.sum(mouse => @known_speed(mouse) else 0)
}

// Another mouse's claim, less its usual exaggeration. The less it's trusted, the nearer that's
// drawn to the average.
fn Outlook.discounted_claim(self, mouse: Mouse) -> F64 {
  average = F64(@hidden_total()) / F64(@hidden().size)
  claimed = @council.claim_of(mouse) else return average
  known = @reputation(mouse)
  average + (F64(claimed) - known.habit() - average) * (1.0 - known.suspicion())
}

// The speeds have a known total, so any that's missing is pinned on the least trusted mice.
pub fn Outlook.guessed_speed(self, mouse: Mouse) -> F64 {
  if @known_speed(mouse) is some(speed) { return F64(speed) }

  missing = F64(@hidden_total()) - @hidden().sum(other => @discounted_claim(other))
  all_suspicion = @hidden().sum(other => @reputation(other).suspicion())
  blame = @reputation(mouse).suspicion() / all_suspicion
  (@discounted_claim(mouse) + missing * blame).clamp(F64(slowest), F64(swiftest))
}

// The chance that a mouse would bell the cat tonight.
pub fn Outlook.guessed_chance(self, mouse: Mouse) -> F64 {
  guess = @guessed_speed(mouse)
  whole = guess.floor().to_int_clamped(slowest, swiftest)
  low = dice.chance(whole, @council.distance())
  high = dice.chance(whole + 1, @council.distance())
  low + (high - low) * (guess - F64(whole))
}

// The chance that a hidden mouse's claim is a lie. Each way that the hidden speeds could make up
// their total is weighed by how often it's dealt, and by how well it explains the claims.
pub fn Outlook.chance_of_lie(self, mouse: Mouse) -> F64 {
  claimed = @council.claim_of(mouse) else panic("only a claim can be doubted")
  own = @weigh_totals([mouse])
  rest = @weigh_totals(@hidden().filter(other => other != mouse))

  var weights = 0.0
  for speed in slowest..=swiftest { weights += own[speed] * rest[@hidden_total() - speed] }
  1.0 - own[claimed] * rest[@hidden_total() - claimed] / weights
}

// Item n is the weight of all the ways that these mice's speeds could add up to n.
fn Outlook.weigh_totals(self, mice: [Mouse]) -> List<F64> {
  var totals: List<F64> = [1.0]
  for mouse in mice {
    claimed = @council.claim_of(mouse) else panic("everyone claims before anyone calls")
    known = @reputation(mouse)
    var with_mouse = List.filled(totals.size + swiftest, 0.0)
    for speed in slowest..=swiftest {
      weight = F64(pairs_making(speed)) * known.likelihood(claimed, speed)
      for total, so_far in totals { with_mouse[total + speed] += so_far * weight }
    }

    totals = with_mouse
  }

  totals
}
