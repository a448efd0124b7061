// A table of the nights so far: each run and call, what each mouse claimed, and the truth wherever
// the player knows it.
import fields
import extra/data_table
import ./game { Game }
import ./mice { Mouse }
import ./nights { Night }
import ./report { Report }
import ./wording

data Entry { night: Night, outcome: Text, call: Text }
Entry is fields.Fields

pub view Ledger(game: Game) {
  live entries = game.reports.map(entry_for)
  live table = data_table.table(@entries, entry => "{entry.night}", columns())

  <p class="key">
    if game.stage == :over {
      "The game is over, so every card is face up."
    } else {
      "What everyone claimed. The cards that are still hidden will be shown when the game ends."
    }
  </p>
  <data_table.Table class="ledger" table={@table} label="Past nights" empty="Nobody has run yet.">
    view cell(entry, field) {
      if Mouse.from_name(field) is some(mouse) {
        report = game.reports.get(entry.night - 1) else return
        <Testimony game={game} report={report} mouse={mouse}/>
      } else if field == "night" {
        "Night {entry.night}"
      } else {
        <div>
          <span>{entry.outcome}</span>
          <small class="challenge">{entry.call}</small>
        </div>
      }
    }
  </data_table.Table>
}

fn columns() -> List<data_table.Column> {
  [
    data_table.column("night", "When", sortable: false),
    data_table.column("outcome", "The run", sortable: false),
  ]
    + Mouse.all.map(
      mouse => data_table.column(mouse.name, mouse.title, sortable: false, has_data: false)
    )
}

fn entry_for(report: Report) -> Entry {
  purse = report.council.larder.purse(report.runner)
  deed = if report.is_belled { "belled it for {purse}" } else { "woke the cat" }
  Entry {
    night: report.council.night,
    outcome: "{report.runner.title} {deed}",
    call: wording.call_result(report),
  }
}

view Testimony(game: Game, report: Report, mouse: Mouse) {
  claimed = report.council.claim_of(mouse) else return
  had = game.known_hand(report, mouse)?.speed()

  <div class="testimony">
    "Said {claimed} "
    match had {
      none => <small>"hidden"</small>
      some(speed) if report.is_caught(mouse) => <small class="caught">"had {speed}, caught"</small>
      some(speed) if report.council.has_lied(mouse, speed) => <small class="unseen">
        "had {speed}, unseen"
      </small>
      some(_) => <small class="honest">"true"</small>
    }
  </div>
}
