// What the panel shows during the meeting: the player's cards, and their three choices.
import ./cards { Speed, slowest, swiftest, total_speed }
import ./choice { Choice }
import ./council { Council, Statement, ballot_weight, shout_weight }
import ./dice
import ./game { Game }
import ./honesty { judge }
import ./larder {
  Pledge, backer_raid, full_forfeit, least_to_call, nerve_reward, raid, shout_price,
}
import ./mice { Mouse }
import ./outlook { Outlook }
import ./pieces { Cards, Cheese, Name }
import ./podium { Podium }
import ./portrait { Portrait }

pub view Meeting(game: Game, on.say: Statement) {
  live speed = game.hand(:you).speed()

  <div class="hand">
    <Cards hand={game.hand(:you)}/>
    <p>
      <strong>
        if game.council.face_up(:you) is none {
          "Your secret speed is {@speed}."
        } else {
          "All can see that your speed is {@speed}."
        }
      </strong>
      " With {@speed} dice, you'd reach the cat "
      "{dice.percent(@speed, game.council.distance())}% of the time."
    </p>
  </div>
  <div class="prompt">
    if game.council.speaker() is some(speaker) and speaker != :you {
      <p class="waiting">"{speaker.title} has the floor…"</p>
      <Podium><Portrait mouse={speaker} is_sweating={game.is_sweating(speaker)}/></Podium>
    } else {
      match game.council.round() {
        :claims => <ClaimPrompt council={game.council} speed={@speed} on.say={on.say(value)}/>
        :pledges => <PledgePrompt outlook={game.outlook(:you)} on.say={on.say(value)}/>
        :ballots => <BallotPrompt outlook={game.outlook(:you)} on.say={on.say(value)}/>
      }
    }
  </div>
}

view ClaimPrompt(council: Council, speed: Speed, on.say: Statement) {
  var chosen: Speed? = none

  <h2>"How swift do you say you are?"</h2>
  <div class="speeds" role="radiogroup" aria-label="Your claim">
    for option in slowest..=swiftest {
      <Choice label="Speed {option}" is_chosen={@chosen == option} on.choose={@chosen = option}>
        <b>"{option}"</b>
        <small>{judge(option, speed).name}</small>
      </Choice>
    }
  </div>
  <p class="aside advice">{claim_advice(@chosen, speed)}</p>
  <Podium><Portrait mouse={:you}/></Podium>
  <button
    class="primary"
    disabled={@chosen is none}
    on.click={on.say(:declare(@chosen else return))}
  >
    if @chosen is some(chosen) { "Claim speed {chosen}" } else { "Choose a speed" }
  </button>
}

fn claim_advice(chosen: Speed?, speed: Speed) -> Text {
  claimed =
    chosen else return "Sound swift, and they may pay you to go. Sound slow, and you may stay home."
  match judge(claimed, speed) {
    :boast => "A boast draws pledges, and {nerve_reward} more for nerve if you bell the cat. But you roll only "
      + "{speed} dice, and they'll all see it. If you're called, you pay {full_forfeit} and get nothing for nerve."
    :shirk => "Playing slow may keep you home. But you pay {full_forfeit} if you're called, and if the run fails, "
      + "everyone's cards are turned over."
    :truth => "The truth earns their trust, if they get to see your cards. Anyone who calls it pays you {full_forfeit}."
  }
}

view PledgePrompt(outlook: Outlook, on.say: Statement) {
  var chosen: Mouse? = none
  var amount = 1
  live held = outlook.council.larder.held(:you)

  fn pledge() {
    on.say(:pledge(Pledge { to: @chosen else return, amount: @amount }))
  }

  <h2>"Whose purse will you fill?"</h2>
  <ClaimsCheck outlook={outlook}/>
  if @held == 0 {
    <p>"You haven't a crumb to pledge."</p>
    <CallOffer council={outlook.council} chosen={@chosen} on.call={on.say(:call(value))}/>
    <button class="primary" on.click={on.say(:pass)}>"Pledge nothing"</button>
  } else {
    <Candidates
      outlook={outlook}
      offered={Mouse.all.filter(mouse => mouse != :you)}
      chosen={edit @chosen}
    />
    <div class="stake">
      <button aria-label="Less cheese" disabled={@amount <= 1} on.click={@amount -= 1}>"−"</button>
      <output><Cheese/>" {@amount}"</output>
      <button aria-label="More cheese" disabled={@amount >= @held} on.click={@amount += 1}>
        "+"
      </button>
      <button class="decline" on.click={on.say(:pass)}>"Pledge nothing"</button>
    </div>
    <p class="aside">
      "Each piece buys a vote. You pay only if your candidate bells the cat, and then you raid "
      "{backer_raid}, not {raid}. Unless one of you is sent, you count as stingy."
    </p>
    <CallOffer council={outlook.council} chosen={@chosen} on.call={on.say(:call(value))}/>
    <button class="primary" disabled={@chosen is none} on.click={pledge()}>
      if @chosen is some(chosen) {
        "Pledge {@amount} to {chosen.title}"
      } else {
        "Choose a candidate"
      }
    </button>
  }
}

view CallOffer(council: Council, chosen: Mouse?, on.call: Mouse) {
  <div class="call">
    if council.may_call(:you) {
      <button disabled={chosen is none} on.click={on.call(chosen else return)}>
        if chosen is some(mouse) { "Call {mouse.title}'s bluff" } else { "Call a bluff" }
      </button>
      <p class="aside">"Win {full_forfeit} if it's a lie, or pay {full_forfeit} if not."</p>
    } else if council.call is some(call) {
      <p class="aside">"{call.caller.title} has made tonight's only call."</p>
    } else {
      <p class="aside">"You need {least_to_call} cheese to call a bluff."</p>
    }
  </div>
}

view BallotPrompt(outlook: Outlook, on.say: Statement) {
  var chosen: Mouse? = none
  var is_shouting = false

  fn cast() {
    candidate = @chosen else return
    on.say(if @is_shouting { :shout(candidate) } else { :vote(candidate) })
  }

  <h2>"Who bells the cat?"</h2>
  <ClaimsCheck outlook={outlook}/>
  <Candidates outlook={outlook} offered={Mouse.all} chosen={edit @chosen}/>
  <p class="aside">
    "Your ballot adds {if @is_shouting { shout_weight } else { ballot_weight }} votes. "
    "A mouse who's sweating may be lying."
  </p>
  <ShoutOffer council={outlook.council} is_on={edit @is_shouting}/>
  <button class="primary" disabled={@chosen is none} on.click={cast()}>
    match (@chosen, @is_shouting) {
      (some(:you), false) => "Volunteer"
      (some(:you), true) => "Volunteer with a shout"
      (some(rival), false) => "Vote for {rival.title}"
      (some(rival), true) => "Shout for {rival.title}"
      (none, _) => "Choose a candidate"
    }
  </button>
}

view ShoutOffer(council: Council, edit is_on: Bool) {
  <div class="shout">
    if council.may_shout(:you) {
      <label>
        <input type="checkbox" role="switch" checked={edit @is_on}/>
        "Shout: {shout_weight} votes for {shout_price} cheese"
      </label>
    } else if council.larder.held(:you) == 0 {
      <p class="aside">"A shout costs {shout_price} cheese, and you have none."</p>
    } else {
      <p class="aside">"A shout costs {shout_price} cheese, and all of yours is pledged."</p>
    }
  </div>
}

// It points only to lies that the player hasn't seen.
view ClaimsCheck(outlook: Outlook) {
  total = outlook.corrected_total()
  has_seen_lie = Mouse.all.any(
    mouse => outlook.known_speed(mouse) is some(speed) and outlook.council.has_lied(mouse, speed)
  )

  (someone, lies) = if has_seen_lie { ("Someone else", "other lies") } else { ("Someone", "lies") }

  <p class="check">
    "Speeds total {total_speed}, and the claims total "
    if has_seen_lie { "{outlook.council.total_claimed()}, or " }
    <b>"{total}"</b>
    if has_seen_lie { " with the speeds you know" }
    if total > total_speed {
      ". {someone} is boasting."
    } else if total < total_speed {
      ". {someone} is shirking."
    } else {
      ". Any {lies} cancel out."
    }
  </p>
}

view Candidates(outlook: Outlook, offered: [Mouse], edit chosen: Mouse?) {
  council = outlook.council

  <div class="candidates" role="radiogroup" aria-label="Candidates">
    for mouse in offered {
      claimed = council.claim_of(mouse) else continue
      <Choice label={mouse.title} is_chosen={@chosen == mouse} on.choose={@chosen = mouse}>
        <span class="candidate">
          <b><Name mouse={mouse}/></b>
          <span class="odds">
            if outlook.known_speed(mouse) is some(speed) {
              "{dice.percent(speed, council.distance())}% with {speed} dice"
            } else {
              "{dice.percent(claimed, council.distance())}% if honest"
            }
          </span>
          <span class="tally">{council.votes(mouse).with_noun("vote", "votes")}</span>
        </span>
      </Choice>
    }
  </div>
}
