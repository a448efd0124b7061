import random
import test_tabs { BrowserTab, css, wait }
import ./players { plain_player, play_out }
import ./playing { main_button, open_game, open_story, save_elsewhere, saved_by }
import ./pressing { Presser, fatal_dawn, let_go, press, push, seventh_dawn }
import ./stories { Story }

with test_tabs

// Clicks or taps the spot where the main button is now, again and again for 20 seconds.
fn hurry(tab: BrowserTab, pause: Duration, is_tapping: Bool = false) {
  button = tab.bounding_box(main_button)
  (x, y) = (button.x + button.width / 2.0, button.y + button.height / 2.0)
  if not is_tapping { tab.point_at(css("main"), x, y) }

  for _ in 0..20s.ms() / pause.ms() {
    if is_tapping { tab.finger_down(css("main"), x, y) } else { tab.pointer_down() }
    if is_tapping { tab.finger_up() } else { tab.pointer_up() }
    wait(pause)
  }
}

// Opens the plain player's game at its last run, before any die is rolled.
fn open_before_last_run(seed: Int) -> BrowserTab {
  moves = play_out(seed, plain_player).save.moves
  last_ballot = moves.find_last_where(move => move is :say(_)) else panic("every night has ballots")
  open_game(seed, moves[..last_ballot + 1])
}

test "hurrying the last dawn doesn't throw away a win" {
  set_time_limit(120s)

  tab = open_before_last_run(2)
  tab.resize(1280, 800)
  expect tab.is_visible("Night 7 of 7") and tab.is_visible("Take the bell and run")
  hurry(tab, each(200ms, 600ms))
  expect tab.is_visible("You win!") and saved_by(tab).seed == 2
  expect tab.texts(css(".accounts .name")) == ["You", "Pip", "Nettle", "Bramble", "Sloe"]
  expect tab.texts(css(".accounts b")) == ["25", "22", "21", "19", "14"]
  ending = tab.texts(css(".panel"))

  tab.click("See who lied")
  truths = tab.texts(css(".testimony small"))
  expect truths.size == 7 * 5 and not truths.has("hidden")
  tab.click("Close")

  tab.reload()
  expect tab.texts(css(".panel")) == ending
  wait(2s)
  expect tab.is_enabled("Play again")
  tab.click("Play again")
  expect tab.is_visible("Night 1 of 7") and tab.count(css(".flame")) == 3
  expect tab.texts(css(".held")) == ["6"; 5]
}

test "hurrying the last dawn on a phone doesn't throw away the colony's fall" {
  set_time_limit(120s)

  tab = open_before_last_run(5)
  tab.resize(390, 844)
  expect tab.is_visible("Night 6 of 7") and tab.is_visible("Nettle must go.")
  hurry(tab, 350ms, is_tapping: true)
  expect tab.is_visible("The cat wins.") and saved_by(tab).seed == 5
  expect tab.texts(css(".accounts .name")) == ["Nettle", "You", "Pip", "Sloe", "Bramble"]
  expect tab.texts(css(".accounts b")) == ["12", "9", "8", "8", "4"]
}

// The second is counted from the next frame.
const quiet_second = 1050ms

fn expect_waiting(tab: BrowserTab, dawn: Story) {
  expect saved_by(tab) == dawn.rest().save and tab.is_disabled("Play again")
}

fn expect_one_press_to_begin(
  tab: BrowserTab,
  dawn: Story,
  presser: Presser,
  held_for: Duration = 0s,
) {
  expect saved_by(tab) == dawn.rest().save and tab.is_enabled("Play again")
  press(tab, presser, held_for: held_for)
  expect tab.is_visible("Night 1 of 7") and saved_by(tab).seed != dawn.save.seed
}

type Arrival = own_press | reload | another_tab

test "whatever the presses, an ending lasts until one comes after a quiet second" {
  set_time_limit(120s)

  (arrival, round) = (each(Arrival.all), each(0..4))
  var luck = random.stream(round, Int(arrival))
  dawn = if round % 2 == 0 { fatal_dawn() } else { seventh_dawn() }
  tab = open_story(dawn)
  wait(3s)
  if arrival == :own_press {
    tab.click("See how it ends")
  } else {
    save_elsewhere(tab, dawn.rest().save)
  }

  if arrival == :reload {
    wait(3s)
    tab.reload()
  }

  (pauses, holds) = ([0ms, 200ms, 450ms, 700ms, 990ms], [0ms, 300ms, 2s])
  for presser in luck.sample(Presser.all[..] + Presser.all, 6) {
    wait(pauses[luck.below(pauses.size)])
    expect_waiting(tab, dawn)
    press(tab, presser, held_for: holds[luck.below(holds.size)])
  }

  wait(990ms)
  expect_waiting(tab, dawn)
  wait(quiet_second - 990ms)
  expect_one_press_to_begin(tab, dawn, Presser.all[round], held_for: holds[luck.below(2)])
}

test "an early click starts the ending's second afresh, even as half of a double click" {
  set_time_limit(120s)

  (first, second) = each((700ms, 700ms), (400ms, 950ms))
  tab = open_story(fatal_dawn())
  wait(3s)
  tab.click("See how it ends")
  for pause in [first, second] {
    wait(pause)
    tab.pointer_down()
    tab.pointer_up()
    expect_waiting(tab, fatal_dawn())
  }

  wait(1600ms)
  expect_one_press_to_begin(tab, fatal_dawn(), :mouse)
}

test "the ending's second doesn't pass while a press is held" {
  set_time_limit(120s)

  (presser, tab) = (each(Presser.all), open_story(fatal_dawn().rest()))
  wait(500ms)
  push(tab, presser)

  // Another press that comes and goes meanwhile doesn't end this one.
  if each(false, true) {
    press(tab, if presser == :enter { :space } else { :enter })
  }

  wait(2s)
  expect_waiting(tab, fatal_dawn())
  let_go(tab, presser)
  wait(990ms)
  expect_waiting(tab, fatal_dawn())
  wait(quiet_second - 990ms)
  expect_one_press_to_begin(tab, fatal_dawn(), presser)
}

type Straying = dragged_off | dragged_back | canceled_touch | tabbed_away

test "an early press that strays from the button neither begins a game nor jams it" {
  set_time_limit(120s)

  (straying, tab) = (each(Straying.all), open_story(fatal_dawn().rest()))
  wait(500ms)
  match straying {
    :dragged_off | :dragged_back => {
      push(tab, :mouse)
      tab.point_at(css(".panel h2"), 5.0, 5.0)
      wait(2s)
      if straying == :dragged_back { tab.point_at(main_button, 20.0, 20.0) }
      tab.pointer_up()
    }
    :canceled_touch => {
      push(tab, :finger)
      tab.cancel_touch()
    }
    :tabbed_away => {
      push(tab, :space)
      tab.press("shift+tab")
      tab.key_up("space")
    }
  }

  wait(quiet_second)
  expect_one_press_to_begin(tab, fatal_dawn(), :mouse)
}

test "once the ending's button is available, it stays so through a look at the ledger" {
  tab = open_story(seventh_dawn().rest())
  wait(quiet_second)
  expect tab.is_enabled("Play again")
  tab.click("See who lied")
  wait(2s)
  tab.click("Close")
  expect_one_press_to_begin(tab, seventh_dawn(), :mouse)
}

test "a right click isn't a press, so it doesn't start the ending's second afresh" {
  tab = open_story(fatal_dawn())
  wait(3s)
  tab.click("See how it ends")
  wait(700ms)
  tab.right_click(main_button)
  expect_waiting(tab, fatal_dawn())
  wait(700ms)
  expect_one_press_to_begin(tab, fatal_dawn(), :mouse)
}

test "the ledger and the top bar's new game don't wait for the ending's second" {
  tab = open_story(seventh_dawn())
  wait(3s)
  tab.click("See how it ends")
  tab.click("See who lied")
  expect tab.count(css(".testimony")) == 7 * 5
  tab.click("Close")
  tab.click("New game")
  expect tab.is_visible("Night 1 of 7")
}

test "a game can be ended and another begun by keyboard alone, even in a small window" {
  set_time_limit(120s)

  tab = open_story(seventh_dawn())
  (width, height) = each((1280, 800), (390, 600), (740, 320))
  tab.resize(width, height)
  tab.focus("See how it ends")
  wait(3s)
  tab.press("enter")
  for _ in 0..2 {
    if not tab.is_focused("Play again") { tab.press("tab") }
  }

  wait(2s)
  expect tab.is_focused("Play again")
  tab.press("enter")
  expect tab.is_visible("Night 1 of 7")
}
