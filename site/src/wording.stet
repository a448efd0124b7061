// The sentences that tell how an election, a run and a game came out.
import ./cards { slowest }
import ./council { Call, Council }
import ./game { Game }
import ./larder { full_forfeit, nerve_reward, shout_price }
import ./mice { Mouse }
import ./outlook { Outlook }
import ./report { Report }
import ./reputation { Reputation }
import ./talk

// Joins names as in "Pip, you and Sloe".
pub fn listed(mice: [Mouse]) -> Text {
  var text = ""
  for at, mouse in mice {
    if at > 0 {
      text += if at == mice.size - 1 { " and " } else { ", " }
    }

    text += if at == 0 { mouse.title } else { mouse.mention() }
  }

  text
}

expect listed([:you]) == "You" and listed([:pip, :you, :sloe]) == "Pip, you and Sloe"

pub fn election_result(council: Council) -> Text {
  winner = council.leader()
  votes = council.votes(winner)
  tied = Mouse.all.filter(mouse => mouse != winner and council.votes(mouse) == votes)
  if tied.is_empty() {
    "Elected with {votes} votes."
  } else if tied.any(mouse => council.claim_of(mouse) == council.claim_of(winner)) {
    "Tied on {votes} votes and on claims, so the earlier speaker goes."
  } else {
    "Tied on {votes} votes, so the swifter claim goes."
  }
}

// What the runner may take besides its purse. That reads the same whatever a rival is hiding.
pub fn nerve_at_stake(outlook: Outlook) -> Text {
  runner = outlook.council.leader()
  known = outlook.known_speed(runner)
  if not outlook.council.is_uncalled_boast(runner, known else slowest) { return "" }
  " (plus {nerve_reward} for nerve{if known is none { ", if it boasted" } else { "" }})"
}

pub fn forfeit_due(call: Call) -> Text {
  forfeit = call.forfeit()
  "{forfeit.loser.mention()} must then pay {forfeit.winner.mention()} a forfeit of {full_forfeit}, "
    + "or what's left if that's less."
}

pub fn revelation(report: Report) -> Text {
  claimed = report.council.claim_of(report.runner) else panic("every runner has made a claim")
  opening = "{report.runner.title} claimed {claimed}"
  if report.is_caught(report.runner) {
    "{opening}, but had {report.rolled.size}. A lie!"
  } else {
    "{opening}, and it was true."
  }
}

// Why a mouse's cheese changed as it did, and what became of its pledge.
pub fn receipt(report: Report, mouse: Mouse) -> Text {
  var text = run_receipt(report, mouse)
  if report.council.has_shouted(mouse) { text += ", spent {shout_price} on a shout" }
  if forfeit_receipt(report, mouse) is some(for_call) { text += ", {for_call}" }
  text
}

fn run_receipt(report: Report, mouse: Mouse) -> Text {
  main = match (report.is_belled, mouse == report.runner) {
    (true, true) if report.has_nerve() => "took the purse and {nerve_reward} for nerve"
    (true, true) => "took the purse"
    (true, false) => "raided {report.council.larder.raid_by(mouse, report.runner)}"
    (false, true) => "mauled"
    (false, false) => "went hungry"
  }

  pledge = report.council.larder.pledge_by(mouse) else return main
  is_paid = report.is_belled and pledge.to == report.runner
  if is_paid { "{main}, paid {pledge.amount}" } else { "{main}, got {pledge.amount} back" }
}

fn forfeit_receipt(report: Report, mouse: Mouse) -> Text? {
  (forfeit, paid) = ((try report.council.call).forfeit(), report.forfeit_paid())
  if mouse == forfeit.loser {
    if paid == 0 { "had nothing to forfeit" } else { "forfeited {paid}" }
  } else if mouse == forfeit.winner {
    if paid == 0 { "won an empty forfeit" } else { "won a forfeit of {paid}" }
  } else {
    none
  }
}

// Who called whom, and what was paid.
pub fn call_result(report: Report) -> Text {
  call = report.council.call else return "Nobody called."
  "{call.caller.title} called {call.accused.mention()}. "
    + "{call.forfeit().loser.title} paid {report.forfeit_paid()}."
}

// The evidence behind a reputation.
pub fn record(known: Reputation) -> Text {
  if not known.lies.is_empty() {
    known.lies.map(lie => "Night {lie.night}: claimed {lie.claimed}, had {lie.had}.").join(" ")
  } else if known.truths > 0 {
    "Cards shown on {known.truths.with_noun("night", "nights")}, and no lie found."
  } else {
    "No cards shown yet."
  }
}

pub fn signed(number: Int) -> Text {
  if number > 0 { "+{number}" } else if number < 0 { "−{-number}" } else { "0" }
}

pub fn verdict(game: Game) -> Text {
  match game.winners() {
    [] => "The cat wins."
    [:you] => "You win!"
    [winner] => "{winner.title} wins."
    else => "{listed(game.winners())} share the win."
  }
}

// The latest thing to have happened, in one line.
pub fn commentary(game: Game) -> Text {
  if game.stage == :over { return verdict(game) }
  if game.outcome() is some(report) {
    return "{if report.is_belled { "Belled!" } else { "The cat wakes!" }} {revelation(report)}"
  }

  if game.rolled.last() is some(face) { return "A {face}, which makes {game.rolled.sum()}." }

  speaker = game.council.last_speaker() else return "Night {game.council.night} falls."
  call = game.council.fresh_call() else return quotation(game, speaker)
  "{quotation(game, speaker)} {quotation(game, call.accused)}"
}

fn quotation(game: Game, mouse: Mouse) -> Text {
  "{mouse.title}: “{talk.remark(game.council, game.reports, mouse) else ""}”"
}
