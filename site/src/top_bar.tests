import test_tabs { css, open_tab, role, wait }
import ./playing { open_game, open_story }
import ./stories { Story, said }

with test_tabs

test "the bar counts the nights, and a candle goes out for each failure" {
  tab = open_story(Story(4).nights([:pip, :pip, :pip]).rest())
  expect tab.is_visible("Night 4 of 7") and tab.count(css(".flame")) == 1
}

test "the rules open and close" {
  tab = open_tab("/")
  tab.click("Rules")
  expect tab.has_text(role(:dialog), "The five true speeds always total 20.")
  tab.click("Close")
  expect tab.count(role(:dialog)) == 0
}

test "the rules give the larger raid, and say who's a miser" {
  tab = open_tab("/")
  tab.click("Rules")
  expect tab.has_text(role(:dialog), "for 3, whatever the size of its pledge. The others raid 2")
  expect tab.has_text(role(:dialog), "After 2 nights in a row without helping")
}

test "the rules give the call, the forfeit and nerve" {
  tab = open_tab("/")
  tab.click("Rules")
  expect tab.has_text(role(:dialog), "If you hold at least 2 cheese, you may call")
  expect tab.has_text(role(:dialog), "pays its caller 2, and a mistaken caller pays the accused 2.")
  expect tab.has_text(role(:dialog), "bells the cat takes 2 from the pantry besides its purse.")
}

test "the rules give the shout" {
  tab = open_tab("/")
  tab.click("Rules")
  expect tab.has_text(
    role(:dialog),
    "worth 4 votes, for any candidate, and costs 1 cheese that you haven't pledged.",
  )
}

test "the rules say whom rivals won't back on the last candle" {
  tab = open_tab("/")
  tab.click("Rules")
  expect tab.has_text(
    role(:dialog),
    "under a 25% chance, even itself. That's a speed of 2, or of 3 when the cat is 7 steps away.",
  )
}

test "a game in progress is only abandoned once that's confirmed" {
  tab = open_story(Story(4).nights([:pip]).rest())
  tab.click("New game")
  tab.click("Keep playing")
  expect tab.is_visible("Night 2 of 7")
  tab.click("New game")
  tab.click("Start over")
  expect tab.is_visible("Night 1 of 7") and tab.count(css(".flame")) == 3
}

test "a run that's abandoned leaves nothing behind in the new game" {
  tab = open_game(4, said([4; 5], [:pass; 5], [:pip; 5]) + [:roll])
  tab.click("New game")
  tab.click("Start over")
  wait(1m)
  expect tab.count(css(".die")) == 0 and tab.texts(css(".held")) == ["6"; 5]
  expect tab.is_visible("How swift do you say you are?")
}

test "muting lasts through a reload" {
  tab = open_tab("/")
  expect tab.attribute("Mute", "aria-pressed") == "false"
  tab.click("Mute")
  tab.reload()
  expect tab.attribute("Mute", "aria-pressed") == "true"
}
