// What the colony remembers of a mouse, from the nights when its cards were shown.
import ./cards { Speed }
import ./mice { Mouse }
import ./nights { Night }
import ./report { Report }

pub data Lie { night: Night, claimed: Speed, had: Speed }

pub fn Lie.is_boast(self) -> Bool { @claimed > @had }

pub data Reputation { truths: Int, lies: List<Lie> }

pub fn Reputation.new(reports: [Report], mouse: Mouse) -> Reputation {
  var truths = 0, lies = List<Lie>()
  for report in reports {
    hand = report.shown_by(mouse) else continue
    claimed = report.council.claim_of(mouse) else continue
    if claimed == hand.speed() {
      truths += 1
    } else {
      lies.push(Lie { night: report.council.night, claimed, had: hand.speed() })
    }
  }

  Reputation { truths, lies }
}

// How little the mouse's word is worth, from 0 to 1. It takes two truths to make up for a lie.
pub fn Reputation.suspicion(self) -> F64 {
  doubts = 1.0 + F64(@lies.size)
  doubts / (doubts + 2.0 + F64(@truths))
}

// How much the mouse tends to add to its speed. One night alone counts for half.
pub fn Reputation.habit(self) -> F64 {
  F64(@lies.sum(lie => lie.claimed - lie.had)) / F64(@truths + @lies.size + 1)
}

// How much the others would enjoy sending this mouse. Bigger lies rankle more.
pub fn Reputation.grudge(self) -> F64 {
  F64(@lies.sum(lie => (lie.claimed - lie.had).abs())) * @suspicion()
}

pub fn Reputation.label(self) -> Str {
  boasts = @lies.count(lie => lie.is_boast())
  if @lies.is_empty() {
    return if @truths == 0 { "Untested" } else { "Honest" }
  }

  if boasts == @lies.size { "Boaster" } else if boasts == 0 { "Shirker" } else { "Two-faced" }
}
