// What the mice say aloud. It's made only from what's public, so no wording gives a lie away.
import ./cards { Speed }
import ./council { Call, Council }
import ./mice { Mouse }
import ./nights { turn_of }
import ./report { Report }
import ./reputation { Lie, Reputation }

pub table greeting(mouse: Mouse) -> Str {
  :bramble => "Fastest paws in the house. I never exaggerate!"
  :pip     => "I'd love to go, truly. It's just my ankle…"
  :you     => "I only came for the cheese."
  :nettle  => "I tell the truth, dear, and I remember who doesn't."
  :sloe    => "Swift or slow? That depends who's paying."
}

// The latest thing that a mouse has said at this council. `reports` has the earlier nights.
pub fn remark(council: Council, reports: [Report], mouse: Mouse) -> Text? {
  if council.ballot_of(mouse) is some(candidate) {
    known = Reputation.during(council, reports, candidate)
    return ballot_line(council, mouse, candidate, known)
  }

  if council.call is some(call) {
    if mouse == call.caller {
      return call_line(mouse, call.accused.mention(), call.claimed)
    }

    is_later = turn_of(council.night, mouse) > turn_of(council.night, call.caller)
    has_spoken_since = is_later and council.has_spoken(mouse, :pledges)
    if mouse == call.accused and not has_spoken_since { return retort(call) }
  }

  if council.has_spoken(mouse, :pledges) {
    pledge = council.larder.pledge_by(mouse) else return pass_line(mouse)
    return "{doubt(council, reports, mouse, pledge.to)}{pledge_line(mouse, pledge.amount, pledge.to.mention())}"
  }

  claim_line(mouse, try council.claim_of(mouse), council.night % 2 == 0)
}

// Each rival has two ways to put a claim, for odd nights and for even ones.
table claim_line(mouse: Mouse, speed: Speed, is_even: Bool) -> Text {
  :bramble | 5..=6 | false => "{speed}! I once outran a broom."
  :bramble | 5..=6 | true  => "{speed}! Blink and you'll miss me."
  :bramble | _     | false => "A {speed}, but a magnificent one."
  :bramble | _     | true  => "{speed}. Old war wound, you know."
  :pip     | 2..=3 | false => "Only {speed}. I think I've caught a chill."
  :pip     | 2..=3 | true  => "{speed}. I slept on my tail funny."
  :pip     | _     | false => "Um. {speed}? Please don't look at me."
  :pip     | _     | true  => "Oh no. It's {speed}. Oh no."
  :nettle  | 2..=3 | false => "{speed}. These knees have seen two winters."
  :nettle  | 2..=3 | true  => "{speed}, dear. It's the damp."
  :nettle  | _     | false => "{speed}. There's life in me yet."
  :nettle  | _     | true  => "{speed}, and that's a plain fact."
  :sloe    | 2..=3 | false => "A mere {speed}. Such a pity."
  :sloe    | 2..=3 | true  => "{speed}. I'd be a poor investment."
  :sloe    | _     | false => "{speed}, for the right price."
  :sloe    | _     | true  => "{speed}. Would I lie to you?"
  :you     | _     | _     => "My speed is {speed}."
}

table pledge_line(mouse: Mouse, amount: Int, name: Str) -> Text {
  :bramble | _ | _ => "{amount} of my finest on {name}!"
  :pip     | _ | _ => "I could spare {amount} for {name}?"
  :you     | _ | _ => "I pledge {amount} to {name}."
  :nettle  | _ | _ => "I've put by {amount} for {name}."
  :sloe    | _ | _ => "I'll invest {amount} in {name}."
}

table pass_line(mouse: Mouse) -> Text {
  :bramble => "Glory is payment enough!"
  :pip     => "I'm saving mine. Sorry."
  :you     => "Nothing from me."
  :nettle  => "Not a crumb tonight."
  :sloe    => "I seem to have mislaid my purse."
}

table call_line(mouse: Mouse, name: Str, claimed: Speed) -> Text {
  :bramble | _ | _ => "A {claimed}? I challenge {name} to prove it!"
  :pip     | _ | _ => "Sorry, but could {name} show us that {claimed}?"
  :you     | _ | _ => "That {claimed} is a bluff, {name}."
  :nettle  | _ | _ => "A {claimed}, from {name}? Cards up, dear."
  :sloe    | _ | _ => "I'll wager {name} can't show a {claimed}."
}

fn retort(call: Call) -> Text {
  retort_line(call.accused, call.is_right(), call.hand.speed())
}

table retort_line(mouse: Mouse, has_lied: Bool, speed: Speed) -> Text {
  :bramble | true  | _ => "All right, {speed}. But what a {speed}!"
  :bramble | false | _ => "Behold, {speed}! How dare you!"
  :pip     | true  | _ => "Eek! It's {speed}. I panicked."
  :pip     | false | _ => "It really is {speed}. Sorry!"
  :you     | true  | _ => "You've caught me. It's {speed}."
  :you     | false | _ => "It's {speed}, just as I said."
  :nettle  | true  | _ => "{speed}, then. Don't gloat, dear."
  :nettle  | false | _ => "{speed}, as I said. The cheek of it!"
  :sloe    | true  | _ => "{speed}. An audit, how tiresome."
  :sloe    | false | _ => "{speed}. I'll send you the bill."
}

// A dig at a known boaster, if the mouse has passed it over for a candidate who claims no more.
fn doubt(council: Council, reports: [Report], mouse: Mouse, favorite: Mouse) -> Text {
  for other in Mouse.all {
    if mouse == :you or other == mouse or other == favorite { continue }
    if (council.claim_of(other) else 0) < (council.claim_of(favorite) else 0) { continue }
    if Reputation(reports, other).lies.any(lie => lie.is_boast()) {
      return "{other.title} fooled us before. "
    }
  }

  ""
}

fn ballot_line(council: Council, mouse: Mouse, candidate: Mouse, known: Reputation) -> Text {
  if council.has_shouted(mouse) { return shout_line(candidate) }
  if candidate == mouse { return volunteer_line(mouse) }

  is_miser = known.is_miser() and council.larder.pledge_by(candidate) is none
  if mouse != :you and known.lies.last() is some(lie) {
    when = if lie.night == council.night { "tonight" } else { "on night {lie.night}" }
    liar_line(mouse, candidate.title, lie, when)
  } else if mouse != :you and is_miser {
    miser_line(mouse, candidate.mention(), known.stingy_nights)
  } else {
    vote_line(mouse, candidate.mention())
  }
}

table liar_line(rival: Mouse, name: Str, lie: Lie, when: Str) -> Text {
  :bramble | _ | _ | _ => "{name} lied {when}. To the front!"
  :pip     | _ | _ | _ => "{name} did fib {when}. So, um, it's only fair."
  :nettle  | _ | _ | _ => "{name} said {lie.claimed} {when}, and had {lie.had}. Off you go."
  _        | _ | _ | _ => "{name} sold us a {lie.had} as a {lie.claimed}. Time to settle up."
}

// A miser may have pledged on those nights, to mice who weren't sent.
table miser_line(rival: Mouse, name: Str, nights: Int) -> Text {
  :bramble | _ | _ => "{nights} nights without helping? I'm sending {name}!"
  :pip     | _ | _ => "Maybe {name} could go, instead of pledging?"
  :nettle  | _ | _ => "No help from {name} for {nights} nights. Off you go."
  _        | _ | _ => "One pays or one runs. I choose {name}."
}

table vote_line(mouse: Mouse, name: Str) -> Text {
  :bramble | _ => "I yield the glory to {name}!"
  :pip     | _ => "I vote for {name}. Sorry!"
  :you     | _ => "I vote for {name}."
  :nettle  | _ => "It had better be {name}."
  :sloe    | _ => "I choose {name}. Nothing personal."
}

// Only the player shouts.
table shout_line(candidate: Mouse) -> Text {
  :you => "Hear me, all of you! Send ME!"
  else => "Hear me, all of you! Send {candidate.title}!"
}

table volunteer_line(mouse: Mouse) -> Text {
  :bramble => "Stand aside. I vote for me!"
  :pip     => "I suppose it has to be… me?"
  :you     => "I'll go myself."
  :nettle  => "Oh, give it here. I'll go."
  :sloe    => "On these terms, I vote for myself."
}

// What a mouse says at dawn, if the run has turned its cards over.
pub fn excuse(report: Report, mouse: Mouse) -> Text? {
  if report.is_belled and mouse != report.runner { return none }
  excuse_line(mouse, report.is_caught(mouse), report.is_belled)
}

table excuse_line(mouse: Mouse, has_lied: Bool, is_belled: Bool) -> Text {
  :bramble | true  | _     => "I was rounding!"
  :bramble | false | true  => "No statues, please. Well, one."
  :bramble | false | false => "I blame the floorboards."
  :pip     | true  | _     => "Oh! Were those my cards?"
  :pip     | false | true  => "I had my eyes shut. Did I do it?"
  :pip     | false | false => "I knew this would happen!"
  :you     | true  | _     => "I can explain."
  :you     | false | true  => "As promised."
  :you     | false | false => "At least I told the truth."
  :nettle  | true  | _     => "I misread them. It's these spectacles."
  :nettle  | false | true  => "And that is how it's done."
  :nettle  | false | false => "Cards on the table, all of you."
  :sloe    | true  | _     => "A small error in the accounts."
  :sloe    | false | true  => "A pleasure doing business."
  :sloe    | false | false => "Honest, and look where it got me."
}
