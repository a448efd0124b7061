import test_tabs { css, open_tab, role, wait }
import ./game { Move }
import ./helpers { offer }
import ./playing { attend_meeting, main_button, open_game, proceed, save_elsewhere, saved_by }
import ./rivals
import ./save { Save }
import ./screens { Screen, open_half_done, save_showing }
import ./stories { Story, said }

with test_tabs

test "two tabs share a game, and neither lets a rival speak for the player" {
  (first, second) = (open_tab("/"), open_tab("/"))
  first.click("Take your seat")
  wait(10s)
  expect first.texts(css(".speaking h2")) == ["You"]
  expect second.texts(css(".seat")) == first.texts(css(".seat"))
}

test "with three tabs running, a night has just the player's choices and the rivals' own" {
  set_time_limit(120s)

  tab = open_game(1)
  others = [open_tab("/"), open_tab("/")]
  attend_meeting(tab)
  proceed(others[0])

  var replayed = Save { seed: 1 }.replay(), chosen = List<Move>()
  for move in saved_by(others[1]).moves {
    if rivals.next_statement(replayed) is some(statement) { expect move == :say(statement) }
    if replayed.council.speaker() == :you { chosen.push(move) }
    expect replayed.play(move)
  }

  expect chosen == said([6], [:pass], [:sloe]) and replayed.stage == :dawn
}

test "a tab that has fallen behind can't make the player's choice for a rival" {
  tab = open_game(1, said([4; 5], [:pass, :pass]))
  ahead = Save { seed: 1, moves: said([4; 5], [:pass, :pass, offer(:pip, 2)]) }
  save_elsewhere(tab, ahead, is_heard: false)
  tab.click("Pledge nothing")
  expect saved_by(tab) == ahead
}

test "a welcome that's out of date joins the game that another tab has begun" {
  tab = open_tab("/")
  save_elsewhere(tab, Story(1).nights([:pip]).rest().save, is_heard: false)
  tab.click("Take your seat")
  expect tab.is_visible("Night 2 of 7")
}

test "agreeing to abandon one colony doesn't abandon another that has begun since" {
  tab = open_game(4)
  tab.click("New game")
  newer = Story(1).nights([:pip, :bramble]).rest().save
  save_elsewhere(tab, newer)
  tab.click("Start over")
  expect saved_by(tab) == newer
}

test "agreeing to abandon a colony doesn't undo play in it that the tab hasn't seen" {
  tab = open_game(4)
  tab.click("New game")
  later = Story(4).nights([:pip]).rest().save
  save_elsewhere(tab, later, is_heard: false)
  tab.click("Start over")
  expect saved_by(tab) == later and tab.is_visible("Night 2 of 7")
}

test "no button or timer on any screen changes a game that its tab hasn't seen" {
  set_time_limit(120s)

  (screen, button) = (each(Screen.all), each(main_button, role(:button, "New game")))
  tab = open_half_done(screen)
  unseen = Story(1).nights([:pip, :bramble]).rest().save
  save_elsewhere(tab, unseen, is_heard: false)
  if tab.count(button) == 1 and tab.is_enabled(button) { tab.click(button) }
  if tab.count(role(:button, "Start over")) == 1 { tab.click("Start over") }
  wait(5s)
  expect saved_by(tab) == unseen
}

test "a tab that catches up with another night or game shows just what a reload would" {
  set_time_limit(120s)

  screen = each(Screen.claiming, :pledging, :voting, :shouting)
  so_far = save_showing(screen).moves

  // Both are at the same step. The player's turns come one sooner on the second night.
  sooner = so_far[..so_far.size - 1]
  later = each(Story(4).nights([:pip]).rest().then(sooner).save, Save { seed: 1, moves: so_far })

  tab = open_half_done(screen)
  question = tab.texts(css(".panel h2"))
  save_elsewhere(tab, later)
  expect tab.texts(css(".panel h2")) == question
  caught_up = tab.screen()
  tab.reload()
  expect caught_up == tab.screen()
}
