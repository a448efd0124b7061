import test_tabs { open_tab }
import ./playing { nights_of, open_game, save_elsewhere, saved_by }

with test_tabs

test "a welcome that's out of date joins the game that another tab has begun" {
  tab = open_tab("/")
  save_elsewhere(tab, Save { seed: 1, moves: nights_of(1, [:pip]) }, is_heard: false)
  tab.click("Take your seat")
  expect tab.is_visible("Night 2 of 7")
}

test "agreeing to abandon one colony doesn't abandon another that has begun since" {
  tab = open_game(4)
  tab.click("New game")
  newer = Save { seed: 1, moves: nights_of(1, [:pip, :bramble]) }
  save_elsewhere(tab, newer)
  tab.click("Start over")
  expect saved_by(tab) == newer
}
