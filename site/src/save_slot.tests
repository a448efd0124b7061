import json
import test_tabs { css, open_tab, role, wait }
import ./old_saves { old_dawn }
import ./playing { main_button, open_game, open_story, saved_text, store_text }
import ./screens { Screen, open_half_done, save_showing }
import ./stories { Story }

with test_tabs

const unreadable_news = "There's a saved game that this page can't read."

fn cut_short(save: Save) -> Text {
  text = json.encode(save)
  text.first_bytes(text.size - 20)
}

test "a save that's cut short is reported, and replaced only once that's confirmed" {
  tab = open_tab("/")
  if each(false, true) { store_text(tab, old_dawn, area: :local) }
  text = cut_short(Story(64).nights([:bramble]).rest().save)
  store_text(tab, text)
  tab.reload()
  expect tab.is_visible(unreadable_news) and tab.has_text(css(".panel"), "Try reloading")
  tab.click("Start a new game")
  tab.click("Keep it")
  wait(5s)
  expect saved_text(tab) == text and tab.is_visible(unreadable_news)

  tab.click("Start a new game")
  tab.click("Replace it")
  expect tab.is_visible("Night 1 of 7") and tab.texts(css(".held")) == ["6"; 5]
  wait(5s)
  tab.reload()
  expect tab.is_visible("How swift do you say you are?")
}

// Texts that were damaged, or that a later version might write.
const unreadable_texts = [
  `{"seed":4,"moves":[{"say":{"decl`,
  `{"seed":4,"moves":[{"say":{"declare":99}}]}`,
  `{"seed":4,"moves":[{"say":{"whisper":"pip"}}]}`,
  `{"version":2,"game":{"seed":4,"moves":[]}}`,
  `{"moves":["roll"]}`,
  "",
]

test "any text that isn't a game is reported, and no older game stands in for it" {
  (text, tab) = (each(unreadable_texts), open_tab("/"))
  store_text(tab, old_dawn, area: :local)
  store_text(tab, text, area: each(:unsent, :local))
  expect tab.is_visible(unreadable_news)
  tab.reload()
  expect tab.is_visible(unreadable_news) and tab.texts(css(".claimed")) == ["–"; 5]
}

test "no button or timer on any screen replaces a save that has become unreadable" {
  set_time_limit(120s)

  (screen, button) = (each(Screen.all), each(main_button, role(:button, "New game")))
  tab = open_half_done(screen)

  // An earlier version left the very game that's on the screen.
  store_text(tab, json.encode(save_showing(screen)), area: :local)
  store_text(tab, unreadable_texts[0], is_heard: false)
  if tab.count(button) == 1 and tab.is_enabled(button) { tab.click(button) }
  if tab.count(role(:button, "Start over")) == 1 { tab.click("Start over") }
  wait(5s)
  expect saved_text(tab) == unreadable_texts[0]
}

test "a press that finds the save unreadable says so" {
  tab = open_half_done(each(Screen.welcome, :claiming, :ending))
  store_text(tab, unreadable_texts[0], is_heard: false)
  tab.click(main_button)
  expect tab.is_visible(unreadable_news)
}

test "agreeing to replace one save doesn't replace another that has come since" {
  tab = open_tab("/")
  store_text(tab, unreadable_texts[0])
  tab.click("Start a new game")
  newer = each("{unreadable_texts[2]}", json.encode(save_showing(:claiming)))
  store_text(tab, newer, is_heard: each(true, false))
  tab.click("Replace it")
  expect saved_text(tab) == newer
}

test "a save that can be read isn't held up by an earlier version's that can't" {
  tab = open_story(Story(4).nights([:pip]).rest())
  store_text(tab, unreadable_texts[0], area: :local)
  tab.reload()
  wait(5s)
  expect tab.is_visible("Night 2 of 7") and tab.is_visible("How swift do you say you are?")
}

test "a game that couldn't be saved doesn't replace an unreadable save once there's room" {
  tab = open_game(4)
  tab.set_storage_full(true)
  wait(1s)
  tab.set_storage_full(false)
  store_text(tab, unreadable_texts[0], is_heard: each(true, false))
  wait(5s)
  expect saved_text(tab) == unreadable_texts[0]
  expect tab.is_visible(unreadable_news)
}

test "a new game can begin in place of a damaged save, even when nothing can be saved" {
  tab = open_tab("/")
  store_text(tab, `{"seed":1,"moves":[{"say":{"declare":99}}]}`, area: each(:unsent, :local))
  tab.reload()
  tab.set_storage_full(each(false, true))
  tab.click("Start a new game")
  tab.click("Replace it")
  wait(15s)
  expect tab.is_visible("How swift do you say you are?")
}
