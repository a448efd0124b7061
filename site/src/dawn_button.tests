import test_tabs { becomes_true, css, open_tab, wait }
import ./helpers { no_pledges }
import ./playing { attend_meeting, main_button, open_game, open_story, save_elsewhere }
import ./pressing { Presser, fatal_dawn, is_dawn, let_go, press, push, seventh_dawn }
import ./stories { Story, belling_seed, said }

with test_tabs

// The dawn fades in for 0.9 seconds, and its receipts then need one more.
const least_dawn = 1900ms

test "hurrying the dice doesn't skip the dawn" {
  set_time_limit(120s)

  (pause, is_stopping) = (each(200ms, 600ms), each(false, true))
  tab = open_game(belling_seed)
  attend_meeting(tab)
  expect tab.is_visible("Bramble must go.")
  tab.hover(main_button)

  var dawn_lasted = 0s
  while tab.is_visible("Night 1 of 7") and dawn_lasted < 3s {
    is_belled = tab.is_visible("The cat is belled!")
    if is_belled { expect tab.count(css(".accounts li")) == 5 }
    if not (is_belled and is_stopping) {
      tab.pointer_down()
      tab.pointer_up()
    }

    if not tab.is_visible("Night 1 of 7") { break }
    wait(pause)
    if is_belled { dawn_lasted += pause }
  }

  expect dawn_lasted + pause > least_dawn
  expect tab.is_visible("The cat is belled!") == is_stopping
  if is_stopping { tab.click("On to night 2") }
  expect tab.is_visible("Night 2 of 7") and tab.texts(css(".held")) == ["13", "8", "8", "7", "7"]
}

test "every dawn forgets a press of any kind that began too soon, and takes the next" {
  set_time_limit(120s)

  dawn = each(Story(1).nights([:pip]), fatal_dawn(), seventh_dawn())
  (presser, tab) = (each(Presser.all), open_tab("/"))
  save_elsewhere(tab, dawn.save)
  wait(least_dawn - 10ms)
  expect tab.is_disabled(main_button)
  push(tab, presser)
  let_go(tab, presser)
  push(tab, presser)
  wait(250ms)
  let_go(tab, presser)
  wait(1s)
  expect is_dawn(tab) and tab.is_enabled(main_button)
  push(tab, presser)
  let_go(tab, presser)
  expect not is_dawn(tab)
}

test "an early click isn't held against a key that's pressed in time" {
  tab = open_story(fatal_dawn())
  press(tab, :mouse)
  wait(3s)
  expect is_dawn(tab)
  press(tab, :enter)
  expect not is_dawn(tab)
}

test "a dawn's second passes whatever is pressed or held meanwhile" {
  set_time_limit(120s)

  (presser, tab) = (each(Presser.all), open_story(fatal_dawn()))
  wait(1500ms)
  press(tab, presser)
  push(tab, presser)
  wait(600ms)
  expect tab.is_enabled(main_button)
}

test "the run and the dawn can be played by keyboard alone, even in a small window" {
  tab = open_game(1, said([4; 5], no_pledges, [:pip; 5]))
  (width, height) = each((1280, 800), (390, 600), (740, 320))
  tab.resize(width, height)
  tab.press_in("Hand Pip the bell", "enter")
  expect becomes_true(10s, () => is_dawn(tab))
  for key in ["tab", "enter"] { tab.press(key) }
  wait(3s)
  expect is_dawn(tab) and tab.is_focused(main_button)
  tab.press("enter")
  expect tab.is_visible("Night 2 of 7")
}
