import test_tabs { css, open_tab, wait }
import ./playing { open_game, open_story }
import ./stories { Story, said }

with test_tabs

test "the bar counts the nights, and a candle goes out for each failure" {
  tab = open_story(Story(4).nights([:pip, :pip, :pip]).rest())
  expect tab.is_visible("Night 4 of 7") and tab.count(css(".flame")) == 1
}

test "a game in progress is only abandoned once that's confirmed" {
  tab = open_story(Story(4).nights([:pip]).rest())
  tab.click("New game")
  tab.click("Keep playing")
  expect tab.is_visible("Night 2 of 7")
  tab.click("New game")
  tab.click("Start over")
  expect tab.is_visible("Night 1 of 7") and tab.count(css(".flame")) == 3
}

test "a run that's abandoned leaves nothing behind in the new game" {
  tab = open_game(4, said([4; 5], [:pass; 5], [:pip; 5]) + [:roll])
  tab.click("New game")
  tab.click("Start over")
  wait(1m)
  expect tab.count(css(".die")) == 0 and tab.texts(css(".held")) == ["6"; 5]
  expect tab.is_visible("How swift do you say you are?")
}

test "muting lasts through a reload" {
  tab = open_tab("/")
  expect tab.attribute("Mute", "aria-pressed") == "false"
  tab.click("Mute")
  tab.reload()
  expect tab.attribute("Mute", "aria-pressed") == "true"
}
