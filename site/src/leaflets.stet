// The two things that can be opened over the game.
import icons { Icon }
import widgets/dialog
import ./ledger { Ledger }
import ./rulebook { Rulebook }
import ./session

pub table Leaflet | title: Str {
  rules           | "The rules"
  ledger          | "The ledger"
}

var shown: Leaflet? = none

pub fn open(leaflet: Leaflet) { @shown = leaflet }

pub view OpenLeaflet() {
  leaflet = @shown else return

  <dialog.Dialog class="leaflet light" aria-label={leaflet.title} on.close={@shown = none}>
    <div class="heading">
      <h2>{leaflet.title}</h2>
      <button class="ghost" aria-label="Close" on.click={@shown = none}>
        <Icon name={icons.x}/>
      </button>
    </div>
    match leaflet {
      :rules => <Rulebook/>
      :ledger => <Ledger game={session.current}/>
    }
  </dialog.Dialog>
}
