// What the panel shows once the ballots are in: the run, the reckoning at dawn, and the end.
import ./again_button { AgainButton }
import ./cat { Cat }
import ./dawn_button { DawnButton }
import ./game { Game, candles_left }
import ./larder { backer_raid, home_loss, raid, runner_loss }
import ./leaflets
import ./mice { Mouse }
import ./pieces { Cards, Cheese, Name }
import ./podium { Podium }
import ./portrait { Portrait }
import ./report { Report }
import ./sight { Passage }
import ./wording

// What the dawn's and the ending's buttons wait for the player to read. These classes are in the
// markup of both, and a button never opens if it can't find them.
const accounts = Passage { words: ".prompt .accounts", sheet: ".prompt" }

pub view Run(game: Game, on.roll) {
  live runner = game.council.leader()

  <div class="prompt">
    <h2>
      if @runner == :you { "They're sending you." } else { "{@runner.title} must go." }
    </h2>
    <p>{wording.election_result(game.council)}</p>
    <Podium>
      <Portrait mouse={@runner} mood={if game.has_reached_cat() { :glad } else { :scared }}/>
    </Podium>
    <p class="stakes">
      <b class="good">"If the cat is belled,"</b>
      " the runner takes a purse of {game.council.larder.purse(@runner)}"
      {wording.nerve_at_stake(game.outlook(:you))}
      ", any backers raid the pantry for {backer_raid} each, and the rest for {raid}."
    </p>
    <p class="stakes">
      <b class="bad">"If it wakes,"</b>
      " the runner loses {runner_loss}, the rest lose {home_loss}, and a candle goes out."
    </p>
    if game.council.call is some(call) {
      <p class="stakes"><b>"Either way,"</b>" {wording.forfeit_due(call)}"</p>
    }
    <button class="primary" disabled={not game.rolled.is_empty()} on.click={on.roll()}>
      if not game.rolled.is_empty() {
        "{min(game.rolled.sum(), game.council.distance())} of {game.council.distance()} steps…"
      } else if @runner == :you {
        "Take the bell and run"
      } else {
        "Hand {@runner.title} the bell"
      }
    </button>
  </div>
}

pub view Dawn(game: Game, report: Report, on.rest) {
  <div class="prompt dawn">
    if report.is_belled {
      <h2 class="good">"The cat is belled!"</h2>
    } else {
      <h2 class="bad">"The cat wakes!"</h2>
    }
    <Podium>
      <Portrait mouse={report.runner} mood={if report.is_belled { :glad } else { :scared }}/>
    </Podium>
    <div class="revelation">
      if report.shown_by(report.runner) is some(hand) { <Cards hand={hand}/> }
      <p>
        <b>{wording.revelation(report)}</b>
        " The dice made {report.rolled.sum()}, and {report.council.distance()} were needed."
      </p>
    </div>
    <ul class="accounts">
      for mouse in Mouse.all {
        gain = report.gain(mouse)
        <li>
          <Name mouse={mouse}/>
          <small>{wording.receipt(report, mouse)}</small>
          <b class.good={gain > 0} class.bad={gain < 0}>{wording.signed(gain)}</b>
        </li>
      }
    </ul>
    if not report.is_belled {
      <Inquest report={report} candles={candles_left(game.reports)}/>
    }
    <DawnButton receipts={accounts} on.rest={on.rest()}>
      if game.is_decided() { "See how it ends" } else { "On to night {report.council.night + 1}" }
    </DawnButton>
  </div>
}

view Inquest(report: Report, candles: Int) {
  live liars = Mouse.all.filter(mouse => report.is_caught(mouse))

  <p class="inquest">
    "All cards are turned over. "
    if @liars.is_empty() { "Nobody lied. " } else { "{wording.listed(@liars)} lied. " }
    if candles == 0 { "The last candle goes out." } else { "A candle goes out, leaving {candles}." }
  </p>
}

pub view Ending(game: Game, on.again) {
  live ranked = Mouse.all.sorted_by(mouse => -game.larder().held(mouse))

  <div class="prompt">
    <h2>{wording.verdict(game)}</h2>
    if game.has_fallen() {
      <p>
        "On night {game.council.night} it followed the runner home. No hoard of cheese is any use now."
      </p>
      <Podium><svg viewBox="-210 -230 370 240"><Cat pose={:pouncing}/></svg></Podium>
    } else {
      <p>"The colony has lasted seven nights, and some have dined better than others."</p>
      <Podium>
        for winner in game.winners() { <Portrait mouse={winner} mood={:glad}/> }
      </Podium>
    }
    <ol class="accounts">
      for mouse in @ranked {
        runs = game.reports.count(report => report.runner == mouse)
        <li>
          <Name mouse={mouse}/>
          <small>
            if runs == 0 { "never left home" } else { {runs.with_noun("run", "runs")} }
          </small>
          <b>"{game.larder().held(mouse)} " <Cheese/></b>
        </li>
      }
    </ol>
    <button on.click={leaflets.open(:ledger)}>"See who lied"</button>
    <AgainButton standings={accounts} on.again={on.again()}/>
  </div>
}
