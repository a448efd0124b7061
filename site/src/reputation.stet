// What the colony remembers of a mouse from earlier nights, and from tonight's call.
import ./cards { Hand, Speed }
import ./council { Council }
import ./honesty { judge }
import ./mice { Mouse }
import ./nights { Night }
import ./report { Report }

// A mouse is a miser once it has been stingy for this many nights in a row.
pub const miser_nights = 2

pub data Lie { night: Night, claimed: Speed, had: Speed }

pub fn Lie.is_boast(self) -> Bool { judge(@claimed, @had) == :boast }

// `stingy_nights` counts the nights since the mouse was last sent, or pledged to the one who was.
pub data Reputation { truths: Int, lies: List<Lie>, stingy_nights: Int = 0 }

// The lie that a night exposed, if the mouse's cards were shown and didn't bear out its claim.
pub spec fn exposed_lie(report: Report, mouse: Mouse) -> Lie? {
  had = (try report.shown_by(mouse)).speed()
  claimed = try report.council.claim_of(mouse)
  if claimed == had { none } else { Lie { night: report.council.night, claimed, had } }
}

spec fn has_shown_truth(report: Report, mouse: Mouse) -> Bool {
  report.shown_by(mouse) is some(hand) and report.council.claim_of(mouse) == hand.speed()
}

spec fn has_helped(report: Report, mouse: Mouse) -> Bool {
  mouse == report.runner or report.council.larder.pledge_by(mouse)?.to == report.runner
}

pub fn Reputation.new(reports: [Report], mouse: Mouse) -> Reputation {
  // Every exposed lie is remembered, however old it is, and no mouse is blamed for any other.
  claim result.lies == reports.filter_map(report => exposed_lie(report, mouse))
  claim result.truths == reports.count(report => has_shown_truth(report, mouse))

  // The stingy nights are just those since the mouse last helped.
  spec since = reports.size - result.stingy_nights
  claim 0 <= since <= reports.size and (since == 0 or has_helped(reports[since - 1], mouse))
  claim every at, report in reports { at < since or not has_helped(report, mouse) }

  var truths = 0, lies = List<Lie>(), stingy_nights = 0
  for report in reports {
    is_helper = report.runner == mouse or report.council.larder.is_backing(mouse, report.runner)
    stingy_nights = if is_helper { 0 } else { stingy_nights + 1 }

    hand = report.shown_by(mouse) else continue
    claimed = report.council.claim_of(mouse) else continue
    if lie_told(report.council.night, claimed, hand) is some(lie) {
      lies.push(lie)
    } else {
      truths += 1
    }
  }

  Reputation { truths, lies, stingy_nights }
}

// The record during a night, with what its call has shown. `earlier` mustn't have that night's own
// report, which shows the same cards.
pub fn Reputation.during(tonight: Council, earlier: [Report], mouse: Mouse) -> Reputation {
  known = Reputation(earlier, mouse)
  hand = tonight.face_up(mouse) else return known
  claimed = tonight.claim_of(mouse) else panic("only a claim can be called")
  match lie_told(tonight.night, claimed, hand) {
    some(lie) => Reputation { ..known, lies: known.lies + [lie] }
    none => Reputation { ..known, truths: known.truths + 1 }
  }
}

fn lie_told(night: Night, claimed: Speed, hand: Hand) -> Lie? {
  had = hand.speed()
  if judge(claimed, had).is_lie() { Lie { night, claimed, had } } else { none }
}

pub fn Reputation.is_miser(self) -> Bool { @stingy_nights >= miser_nights }

// How little the mouse's word is worth, from 0 to 1. A stranger starts at a third.
pub fn Reputation.suspicion(self) -> F64 {
  doubts = 1.0 + F64(@lies.size)
  doubts / (doubts + 2.0 + F64(@truths))
}

// How likely the mouse seems to claim `claimed` if its speed is `speed`. It's expected to lie the
// way that it has before, and has about two boasts and two shirks to choose from.
pub fn Reputation.likelihood(self, claimed: Speed, speed: Speed) -> F64 {
  honesty = judge(claimed, speed)
  if honesty == :truth { return 1.0 - @suspicion() }

  alike = @lies.count(lie => lie.is_boast() == (honesty == :boast))
  @suspicion() * F64(alike + 1) / F64(@lies.size + 2) / 2.0
}

// How much the mouse tends to add to its speed. One night alone counts for half.
pub fn Reputation.habit(self) -> F64 {
  F64(@lies.sum(lie => lie.claimed - lie.had)) / F64(@truths + @lies.size + 1)
}

// How much the others would enjoy sending this mouse. Bigger lies rankle more, and so does a
// longer spell of letting them pay.
pub fn Reputation.grudge(self) -> F64 {
  deceit = F64(@lies.sum(lie => (lie.claimed - lie.had).abs()))
  2.0 * deceit * @suspicion() + F64(@stingy_nights)
}

pub fn Reputation.label(self) -> Str {
  boasts = @lies.count(lie => lie.is_boast())
  if @lies.is_empty() {
    return if @truths == 0 { "Untested" } else { "Honest" }
  }

  if boasts == @lies.size { "Boaster" } else if boasts == 0 { "Shirker" } else { "Two-faced" }
}
