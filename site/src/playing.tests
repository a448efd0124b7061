// Steps that several files of page tests share. stories.tests makes the games that they open.
import json
import test_tabs { BrowserTab, TabStorageArea, css, open_tab, wait }
import ./game { Move }
import ./save { Save }
import ./stories { Story }

// It's spelled out, and not imported, so that a change to the page's key fails these tests.
const save_key = "who-bells-the-cat"

// Stores a text as another tab would. A tab that's frozen doesn't hear of it. Earlier versions used
// the `:local` area.
pub fn store_text(
  tab: BrowserTab,
  text: Str,
  area: TabStorageArea = :unsent,
  is_heard: Bool = true,
) {
  tab.store(area, save_key, text, is_heard: is_heard)
}

pub fn saved_text(tab: BrowserTab) -> Text? { tab.stored(:unsent, save_key) }

pub fn save_elsewhere(tab: BrowserTab, save: Save, is_heard: Bool = true) {
  store_text(tab, json.encode(save), is_heard: is_heard)
}

pub fn saved_by(tab: BrowserTab) -> Save {
  json.decode<Save>(saved_text(tab) else panic("nothing is saved"))
}

// Opens the page on a saved game.
pub fn open_game(seed: Int, take moves: List<Move> = []) -> BrowserTab {
  tab = open_tab("/")
  save_elsewhere(tab, Save { seed, moves })
  tab.reload()
  tab
}

pub fn open_story(story: Story) -> BrowserTab {
  open_game(story.save.seed else panic("every story has a seed"), story.save.moves)
}

pub const main_button = css(".panel .primary")

// Presses the main button, and waits until the game needs the player again.
pub fn proceed(tab: BrowserTab) {
  tab.click(main_button)
  wait(15s)
}

pub fn choose(tab: BrowserTab, choice: Str) { tab.click(css("input[aria-label='{choice}']")) }

// Plays the night's meeting, by boasting, pledging nothing and voting for Sloe.
pub fn attend_meeting(tab: BrowserTab) {
  wait(5s)
  choose(tab, "Speed 6")
  proceed(tab)
  tab.click("Pledge nothing")
  wait(7s)
  choose(tab, "Sloe")
  proceed(tab)
}
