// The sheet of paper beside the scene, which asks the player for whatever comes next.
import widgets/dialog
import ./game { Game }
import ./meeting_prompts { Meeting }
import ./podium { Podium }
import ./portrait { Portrait }
import ./run_prompts { Dawn, Ending, Run }
import ./session

pub view Panel() {
  <section class="panel light" aria-label="Your move" tabindex="-1">
    if session.unreadable is not none {
      <UnreadableSave/>
    } else if not session.has_begun {
      <Welcome/>
    } else if session.current.stage == :over {
      <Ending key={session.seed} game={session.current} on.again={session.begin(session.seed)}/>
    } else {
      <Agenda game={session.current}/>
      if session.current.stage == :meeting {
        // A tab can skip whole nights as it catches up, and a half-made choice mustn't come along.
        <Meeting
          key={(session.seed, session.current.council.night)}
          game={session.current}
          on.say={session.play(:say(value))}
        />
      } else if session.current.outcome() is some(report) {
        <Dawn
          key={(session.seed, report.council.night)}
          game={session.current}
          report={report}
          on.rest={session.play(:rest)}
        />
      } else {
        <Run game={session.current} on.roll={start_run()}/>
      }
    }
  </section>
}

// On a phone, the kitchen may have been scrolled out of sight.
fn start_run() {
  session.play(:roll)
  Window.scroll_into_view("kitchen")
}

view Agenda(game: Game) {
  live reached = if game.stage == :meeting { Int(game.council.round()) } else { 3 }

  <ol class="agenda" aria-label="Tonight's steps">
    for at, step in ["Claim", "Pledge", "Vote", "Run"] key at {
      <li class.done={at < @reached} aria-current={at == @reached}>{step}</li>
    }
  </ol>
}

view Welcome() {
  <div class="prompt">
    <h2>"Someone has to go. Preferably someone else."</h2>
    <Podium><Portrait mouse={:you}/></Podium>
    <p>
      "Every morning the cat slips its bell, and every night five mice elect one to put it back."
    </p>
    <ol>
      <li><b>"Claim"</b>" a speed. Your cards are secret, so you may lie."</li>
      <li><b>"Pledge"</b>" cheese to buy votes for a candidate, or call a bluff."</li>
      <li>
        <b>"Vote."</b>
        " The winner rolls its true speed, and collects its pledges if it bells the cat."
      </li>
    </ol>
    <p>"Three failures end the colony. Last seven nights, and the best-fed mouse wins."</p>
    <button class="primary" on.click={session.begin(none)}>"Take your seat"</button>
  </div>
}

view UnreadableSave() {
  <div class="prompt" role="alert">
    <h2>"There's a saved game that this page can't read."</h2>
    <Podium><Portrait mouse={:you} mood={:scared}/></Podium>
    <p>"Try reloading the page, since a newer version may have saved it."</p>
    <p>"If that doesn't help, you can start a new game in its place."</p>
    <button class="primary" on.click={offer_to_replace()}>"Start a new game"</button>
  </div>
}

action offer_to_replace() {
  skip if running

  asked_about = session.unreadable else return
  is_sure = await dialog.confirm(
    "Replace the saved game?",
    detail: "A new game will take its place, and you won't be able to go back to it.",
    accept: "Replace it",
    decline: "Keep it",
    is_destructive: true,
  )

  if is_sure { session.replace_unreadable(asked_about) }
}
