// Each screen of the game, for the tests of saving that try them all.
import test_tabs { BrowserTab, css, open_tab, wait }
import ./game { Move }
import ./helpers { no_pledges }
import ./playing { choose, save_elsewhere }
import ./save { Save }
import ./stories { Story, said }

pub type Screen =
  | welcome
  | listening
  | claiming
  | pledging
  | voting
  | shouting
  | sending
  | running
  | dawn
  | ending

pub fn save_showing(screen: Screen) -> Save {
  elected = said([4; 5], no_pledges, [:pip; 5])
  moves: List<Move> = match screen {
    :welcome => return Save {}
    :listening => []
    :claiming => elected[..2]
    :pledging => elected[..7]
    :voting | :shouting => elected[..12]
    :sending => elected
    :running => elected + [:roll]
    :dawn => elected + [:roll; 4]
    :ending => return Story(4).nights([:pip, :pip, :bramble]).rest().save
  }

  Save { seed: 4, moves }
}

// Opens a screen and fills in whatever it asks, without pressing its main button.
pub fn open_half_done(screen: Screen) -> BrowserTab {
  tab = open_tab("/")
  save_elsewhere(tab, save_showing(screen))
  if screen == :claiming { choose(tab, "Speed 6") }
  if screen is :pledging | :voting | :shouting { choose(tab, "Sloe") }
  if screen == :pledging { tab.click("More cheese") }
  if screen == :shouting { tab.click(css(".shout input")) }
  if screen is :dawn | :ending { wait(3s) }
  tab
}
