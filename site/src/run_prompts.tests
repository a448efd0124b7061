// On the first night of seed 1, the speeds are 4, 4, 5, 2 and 5, and the dice are 2, 3, 2, 1 and 2.
// For seed 4, the speeds are 3, 4, 6, 4 and 3, and the dice are 1, 0, 0, 0, 2 and 3.
import random
import test_tabs { BrowserTab, becomes_true, css, open_tab, wait }
import ./council { Statement }
import ./helpers { no_pledges, offer }
import ./mice { Mouse }
import ./players { plain_player, play_out }
import ./playing { attend_meeting, open_game, open_story, proceed, save_elsewhere, saved_by }
import ./stories {
  Story, belling_seed, bramble_boasts, poor_player, poor_seed, said, true_claims, waking_seed,
  you_call,
}

with test_tabs

const pledges = [offer(:pip, 6), offer(:sloe, 2), offer(:pip, 2), offer(:sloe, 3), :pass]

test "a success pays the runner's pledges in full and returns the rest" {
  tab = open_game(1, said([4, 6, 4, 4, 4], pledges, [:pip; 5]))
  wait(1m)
  expect tab.is_visible("Pip must go.") and tab.is_visible("Elected with 18 votes.")
  expect tab.has_text(
    css(".panel"),
    "a purse of 8 (plus 2 for nerve, if it boasted), "
      + "any backers raid the pantry for 3 each, and the rest for 2.",
  )
  tab.click("Hand Pip the bell")
  expect tab.is_disabled("2 of 5 steps…")
  wait(15s)
  expect tab.is_visible("The cat is belled!") and tab.is_visible("Pip claimed 6, but had 4. A lie!")
  expect tab.has_text(css(".revelation"), "The dice made 8, and 5 were needed.")
  expect tab.texts(css(".accounts small")) == [
    "raided 3, paid 6",
    "took the purse and 2 for nerve, got 2 back",
    "raided 3, paid 2",
    "raided 2, got 3 back",
    "raided 2",
  ]
  expect tab.texts(css(".accounts b")) == ["−3", "+10", "+1", "+2", "+2"]
  expect tab.texts(css(".held")) == ["3", "16", "7", "8", "8"]
  tab.click("On to night 2")
  expect tab.texts(css(".held")) == ["3", "16", "7", "8", "8"]
  expect tab.texts(css(".purse")) == ["0"; 5]
}

test "a failure returns every pledge, costs everyone and names the liars" {
  tab = open_game(4, said([5, 4, 2, 4, 3], pledges, [:pip; 5]))
  proceed(tab)
  expect tab.is_visible("The cat wakes!") and tab.is_visible("Pip claimed 4, and it was true.")
  expect tab.texts(css(".accounts small"))[..2] == ["went hungry, got 6 back", "mauled, got 2 back"]
  expect tab.texts(css(".accounts b")) == ["−1", "−3", "−1", "−1", "−1"]
  expect tab.texts(css(".held")) == ["5", "3", "5", "5", "5"]
  expect tab.texts(css(".inquest"))
    == ["All cards are turned over. Bramble and you lied. A candle goes out, leaving 2."]
}

test "the stakes say who owes the forfeit, and the receipts show it paid" {
  (accused, due, receipts) = each(
    (
      Mouse.bramble,
      "Bramble must then pay you",
      ["raided 3, paid 2, forfeited 2", "raided 2, won a forfeit of 2", "took the purse"],
    ),
    (
      Mouse.sloe,
      "you must then pay Sloe",
      ["raided 3, paid 2", "raided 2, forfeited 2", "took the purse, won a forfeit of 2"],
    ),
  )

  offers = [offer(:sloe, 2), offer(:bramble, 1), :call(accused), offer(:sloe, 2), :pass]
  tab = open_game(belling_seed, said(bramble_boasts, offers, [:sloe; 5]))
  expect tab.texts(css(".stakes"))[2..]
    == ["Either way, {due} a forfeit of 2, or what's left if that's less."]
  proceed(tab)
  shown = tab.texts(css(".accounts small"))
  expect shown[0] == receipts[0] and shown[2] == receipts[1] and shown[4] == receipts[2]
}

test "the stakes promise or rule out nerve only by what the player knows" {
  (runner, claimed, opening, extra) = each(
    (Mouse.nettle, 6, Statement.pass, " (plus 2 for nerve, if it boasted)"),
    (Mouse.nettle, 4, Statement.pass, " (plus 2 for nerve, if it boasted)"),
    (Mouse.nettle, 2, Statement.pass, ""),
    (Mouse.nettle, 6, Statement.call(:nettle), ""),
    (Mouse.you, 5, Statement.call(:nettle), " (plus 2 for nerve)"),
    (Mouse.you, 5, Statement.call(:you), ""),
    (Mouse.you, 4, Statement.pass, ""),
  )

  tab = open_game(belling_seed, said([claimed; 5], [opening] + no_pledges[1..], [runner; 5]))
  expect tab.has_text(css(".panel"), "a purse of 0{extra}, any backers")
}

test "the receipts give just what a poor loser could pay" {
  (runner, yours, nettles) = each(
    (Mouse.sloe, "went hungry, forfeited 1", "went hungry, won a forfeit of 1"),
    (Mouse.you, "mauled, had nothing to forfeit", "went hungry, won an empty forfeit"),
  )

  tab = open_story(poor_player().night(runner, pledges: you_call(:nettle)))
  shown = tab.texts(css(".accounts small"))
  expect shown[2] == yours and shown[3] == nettles
}

test "a receipt names the shout, and counts it in the night's change" {
  (seed, receipt, gains) = each(
    (belling_seed, "raided 2, spent 1 on a shout", "+2 +2 +1 +2 0"),
    (waking_seed, "went hungry, spent 1 on a shout", "−1 −1 −2 −1 −3"),
  )

  offers = [offer(:nettle, 1), :pass, :pass, :pass, :pass]
  ballots = [Mouse.nettle, :nettle, :sloe, :sloe, :bramble]
  tab = open_game(seed, said(true_claims, offers, ballots, is_shouted: true))
  expect tab.is_visible("Sloe must go.") and tab.is_visible("Elected with 6 votes.")
  proceed(tab)
  expect tab.texts(css(".accounts small")).filter(text => text.contains("shout")) == [receipt]
  expect tab.texts(css(".accounts small"))[2] == receipt
  expect tab.texts(css(".accounts b")).join(" ") == gains
}

test "a backer's receipt names the raid, the pledge and the shout" {
  offers = [:pass, :pass, offer(:sloe, 2), :pass, :pass]
  tab = open_game(belling_seed, said(true_claims, offers, [:sloe; 5], is_shouted: true))
  proceed(tab)
  expect tab.texts(css(".accounts small"))[2] == "raided 3, paid 2, spent 1 on a shout"
  expect tab.texts(css(".accounts b")) == ["+2", "+2", "0", "+2", "+2"]
}

test "a mistaken caller who shouts forfeits from what the shout and the run have left" {
  // With both seeds the first run succeeds and the second fails.
  (seed, yours, nettles, receipt, gain) = each(
    (10, "1", "13", "raided 2, spent 1 on a shout, forfeited 2", "−1"),
    (poor_seed, "0", "8", "went hungry, spent 1 on a shout, had nothing to forfeit", "−2"),
  )

  story = poor_player(seed: seed).night(:sloe, pledges: you_call(:nettle), is_shouted: true)
  at_vote = story.game.council.larder
  expect at_vote.held(:you) == 1 and at_vote.held(:nettle) == 9

  tab = open_story(story)
  expect tab.texts(css(".held"))[2..4] == [yours, nettles]
  expect tab.texts(css(".accounts small"))[2] == receipt
    and tab.texts(css(".accounts b"))[2] == gain
}

test "a tied election says how it was settled" {
  tab = open_game(1, said([4, 4, 5, 4, 4], no_pledges, Mouse.all))
  expect tab.is_visible("They're sending you.")
  expect tab.is_visible("Tied on 2 votes, so the swifter claim goes.")
  level = open_game(1, said([4, 5, 5, 4, 4], no_pledges, Mouse.all))
  expect level.is_visible("Pip must go.")
  expect level.is_visible("Tied on 2 votes and on claims, so the earlier speaker goes.")
}

test "reloading during a run doesn't change the dice or pay twice" {
  tab = open_game(1, said([4; 5], pledges, [:pip; 5]))
  tab.click("Hand Pip the bell")
  for _ in 0..2 {
    tab.reload()
    wait(15s)
    expect tab.texts(css(".held")) == ["3", "14", "7", "8", "8"]
  }
}

test "the best-fed mouse wins after seven nights, and can play again" {
  tab = open_story(Story(1).nights([:sloe, :bramble, :pip, :nettle, :pip, :bramble, :pip]).rest())
  expect tab.is_visible("You win!") and tab.texts(css(".leading h2")) == ["You"]
  expect tab.texts(css(".accounts .name")) == ["You", "Nettle", "Sloe", "Bramble", "Pip"]
  expect tab.texts(css(".accounts b")) == ["20", "18", "18", "16", "14"]
  expect tab.texts(css(".accounts small"))
    == ["never left home", "1 run", "1 run", "2 runs", "3 runs"]
  wait(2s)
  tab.click("Play again")
  expect tab.texts(css(".held")) == ["6"; 5]
}

test "equally fed mice share the win" {
  tab = open_story(
    Story(1).nights([:bramble, :bramble, :pip, :nettle, :pip, :bramble, :pip]).rest()
  )
  expect tab.is_visible("You and Sloe share the win.")

  // Pip was ahead of Bramble until the last run.
  expect tab.texts(css(".accounts .name")) == ["You", "Sloe", "Nettle", "Bramble", "Pip"]
}

test "the third failure ends the game, and a double click doesn't skip the ending" {
  tab = open_story(Story(4).nights([:pip, :pip, :bramble]))
  expect tab.has_text(css(".inquest"), "The last candle goes out.")
  wait(3s)
  tab.double_click("See how it ends")
  expect tab.is_visible("The cat wins.")
}

const main_button = css(".panel .primary")

// The dawn fades in for 0.9 seconds, and its receipts then need one more.
const least_dawn = 1900ms

test "hurrying the dice doesn't skip the dawn" {
  set_time_limit(120s)

  (pause, is_stopping) = (each(200ms, 600ms), each(false, true))
  tab = open_game(belling_seed)
  attend_meeting(tab)
  expect tab.is_visible("Bramble must go.")
  tab.hover(main_button)

  var dawn_lasted = 0s
  while tab.is_visible("Night 1 of 7") and dawn_lasted < 3s {
    is_belled = tab.is_visible("The cat is belled!")
    if is_belled { expect tab.count(css(".accounts li")) == 5 }
    if not (is_belled and is_stopping) {
      tab.pointer_down()
      tab.pointer_up()
    }

    if not tab.is_visible("Night 1 of 7") { break }
    wait(pause)
    if is_belled { dawn_lasted += pause }
  }

  expect dawn_lasted + pause > least_dawn
  expect tab.is_visible("The cat is belled!") == is_stopping
  if is_stopping { tab.click("On to night 2") }
  expect tab.is_visible("Night 2 of 7") and tab.texts(css(".held")) == ["13", "8", "8", "7", "7"]
}

// The last dawns of a colony that has fallen, and of one that has lasted.
fn fatal_dawn() -> Story { Story(4).nights([:pip, :pip, :bramble]) }

fn seventh_dawn() -> Story {
  Story(1).nights([:sloe, :bramble, :pip, :nettle, :pip, :bramble, :pip])
}

fn is_dawn(tab: BrowserTab) -> Bool { tab.count(css(".dawn")) == 1 }

type Presser = mouse | finger | enter | space

fn push(tab: BrowserTab, presser: Presser) {
  match presser {
    :mouse => {
      tab.hover(main_button)
      tab.pointer_down()
    }
    :finger => tab.finger_down(main_button, 20.0, 20.0)
    :enter | :space => {
      tab.focus(main_button)
      tab.key_down(presser.name)
    }
  }
}

fn let_go(tab: BrowserTab, presser: Presser) {
  match presser {
    :mouse => tab.pointer_up()
    :finger => tab.finger_up()
    :enter | :space => {
      tab.key_repeat(presser.name)
      tab.key_up(presser.name)
    }
  }
}

test "every dawn forgets a press of any kind that began too soon, and takes the next" {
  set_time_limit(120s)

  dawn = each(Story(1).nights([:pip]), fatal_dawn(), seventh_dawn())
  (presser, tab) = (each(Presser.all), open_tab("/"))
  save_elsewhere(tab, dawn.save)
  wait(least_dawn - 10ms)
  expect tab.is_disabled(main_button)
  push(tab, presser)
  let_go(tab, presser)
  push(tab, presser)
  wait(250ms)
  let_go(tab, presser)
  wait(1s)
  expect is_dawn(tab) and tab.is_enabled(main_button)
  push(tab, presser)
  let_go(tab, presser)
  expect not is_dawn(tab)
}

test "a dawn's second passes whatever is pressed or held meanwhile" {
  set_time_limit(120s)

  (presser, tab) = (each(Presser.all), open_story(fatal_dawn()))
  wait(1500ms)
  press(tab, presser)
  push(tab, presser)
  wait(600ms)
  expect tab.is_enabled(main_button)
}

type Obstacle = hidden_tab | small_window | leaflet | another_night | another_game

test "time counts toward a dawn's second only while its own receipts are in sight" {
  set_time_limit(120s)

  (obstacle, tab) = (each(Obstacle.all), open_story(Story(1).nights([:pip])))
  wait(each(100ms, 1500ms))
  match obstacle {
    :hidden_tab => tab.hide()
    :small_window => tab.resize(390, 600)
    :leaflet => tab.click("Ledger")
    :another_night | :another_game => {}
  }

  wait(3s)
  match obstacle {
    :hidden_tab => tab.show()
    :small_window => tab.resize(390, 900)
    :leaflet => tab.click("Close")
    :another_night => save_elsewhere(tab, Story(1).nights([:pip, :sloe]).save)
    :another_game => save_elsewhere(tab, Story(4).nights([:pip]).save)
  }

  wait(990ms)
  expect tab.is_disabled(main_button)
  wait(1200ms)
  expect tab.is_enabled(main_button)
}

test "the run and the dawn can be played by keyboard alone, even in a small window" {
  tab = open_game(1, said([4; 5], no_pledges, [:pip; 5]))
  (width, height) = each((1280, 800), (390, 600), (740, 320))
  tab.resize(width, height)
  tab.press_in("Hand Pip the bell", "enter")
  expect becomes_true(10s, () => is_dawn(tab))
  for key in ["tab", "enter"] { tab.press(key) }
  wait(3s)
  expect is_dawn(tab) and tab.is_focused(main_button)
  tab.press("enter")
  expect tab.is_visible("Night 2 of 7")
}

// Clicks or taps the spot where the main button is now, again and again for 20 seconds.
fn hurry(tab: BrowserTab, pause: Duration, is_tapping: Bool = false) {
  button = tab.bounding_box(main_button)
  (x, y) = (button.x + button.width / 2.0, button.y + button.height / 2.0)
  if not is_tapping { tab.point_at(css("main"), x, y) }

  for _ in 0..20s.ms() / pause.ms() {
    if is_tapping { tab.finger_down(css("main"), x, y) } else { tab.pointer_down() }
    if is_tapping { tab.finger_up() } else { tab.pointer_up() }
    wait(pause)
  }
}

// Opens the plain player's game at its last run, before any die is rolled.
fn open_before_last_run(seed: Int) -> BrowserTab {
  moves = play_out(seed, plain_player).save.moves
  last_ballot = moves.find_last_where(move => move is :say(_)) else panic("every night has ballots")
  open_game(seed, moves[..last_ballot + 1])
}

test "hurrying the last dawn doesn't throw away a win" {
  set_time_limit(120s)

  tab = open_before_last_run(2)
  tab.resize(1280, 800)
  expect tab.is_visible("Night 7 of 7") and tab.is_visible("Take the bell and run")
  hurry(tab, each(200ms, 600ms))
  expect tab.is_visible("You win!") and saved_by(tab).seed == 2
  expect tab.texts(css(".accounts .name")) == ["You", "Pip", "Nettle", "Bramble", "Sloe"]
  expect tab.texts(css(".accounts b")) == ["25", "22", "21", "19", "14"]
  ending = tab.texts(css(".panel"))

  tab.click("See who lied")
  truths = tab.texts(css(".testimony small"))
  expect truths.size == 7 * 5 and not truths.has("hidden")
  tab.click("Close")

  tab.reload()
  expect tab.texts(css(".panel")) == ending
  wait(2s)
  expect tab.is_enabled("Play again")
  tab.click("Play again")
  expect tab.is_visible("Night 1 of 7") and tab.count(css(".flame")) == 3
  expect tab.texts(css(".held")) == ["6"; 5]
}

test "hurrying the last dawn on a phone doesn't throw away the colony's fall" {
  set_time_limit(120s)

  tab = open_before_last_run(5)
  tab.resize(390, 844)
  expect tab.is_visible("Night 6 of 7") and tab.is_visible("Nettle must go.")
  hurry(tab, 350ms, is_tapping: true)
  expect tab.is_visible("The cat wins.") and saved_by(tab).seed == 5
  expect tab.texts(css(".accounts .name")) == ["Nettle", "You", "Pip", "Sloe", "Bramble"]
  expect tab.texts(css(".accounts b")) == ["12", "9", "8", "8", "4"]
}

// The second is counted from the next frame.
const quiet_second = 1050ms

fn press(tab: BrowserTab, presser: Presser, held_for: Duration = 0s) {
  push(tab, presser)
  wait(held_for)
  let_go(tab, presser)
}

fn expect_waiting(tab: BrowserTab, dawn: Story) {
  expect saved_by(tab) == dawn.rest().save and tab.is_disabled("Play again")
}

fn expect_one_press_to_begin(
  tab: BrowserTab,
  dawn: Story,
  presser: Presser,
  held_for: Duration = 0s,
) {
  expect saved_by(tab) == dawn.rest().save and tab.is_enabled("Play again")
  press(tab, presser, held_for: held_for)
  expect tab.is_visible("Night 1 of 7") and saved_by(tab).seed != dawn.save.seed
}

type Arrival = own_press | reload | another_tab

test "whatever the presses, an ending lasts until one comes after a quiet second" {
  set_time_limit(120s)

  (arrival, round) = (each(Arrival.all), each(0..4))
  var luck = random.stream(round, Int(arrival))
  dawn = if round % 2 == 0 { fatal_dawn() } else { seventh_dawn() }
  tab = open_story(dawn)
  wait(3s)
  if arrival == :own_press {
    tab.click("See how it ends")
  } else {
    save_elsewhere(tab, dawn.rest().save)
  }

  if arrival == :reload {
    wait(3s)
    tab.reload()
  }

  (pauses, holds) = ([0ms, 200ms, 450ms, 700ms, 990ms], [0ms, 300ms, 2s])
  for presser in luck.sample(Presser.all[..] + Presser.all, 6) {
    wait(pauses[luck.below(pauses.size)])
    expect_waiting(tab, dawn)
    press(tab, presser, held_for: holds[luck.below(holds.size)])
  }

  wait(990ms)
  expect_waiting(tab, dawn)
  wait(quiet_second - 990ms)
  expect_one_press_to_begin(tab, dawn, Presser.all[round], held_for: holds[luck.below(2)])
}

test "an early click starts the ending's second afresh, even as half of a double click" {
  set_time_limit(120s)

  (first, second) = each((700ms, 700ms), (400ms, 950ms))
  tab = open_story(fatal_dawn())
  wait(3s)
  tab.click("See how it ends")
  for pause in [first, second] {
    wait(pause)
    tab.pointer_down()
    tab.pointer_up()
    expect_waiting(tab, fatal_dawn())
  }

  wait(1600ms)
  expect_one_press_to_begin(tab, fatal_dawn(), :mouse)
}

test "the ending's second doesn't pass while a press is held" {
  set_time_limit(120s)

  (presser, tab) = (each(Presser.all), open_story(fatal_dawn().rest()))
  wait(500ms)
  push(tab, presser)

  // Another press that comes and goes meanwhile doesn't end this one.
  if each(false, true) {
    press(tab, if presser == :enter { :space } else { :enter })
  }

  wait(2s)
  expect_waiting(tab, fatal_dawn())
  let_go(tab, presser)
  wait(990ms)
  expect_waiting(tab, fatal_dawn())
  wait(quiet_second - 990ms)
  expect_one_press_to_begin(tab, fatal_dawn(), presser)
}

type Straying = dragged_off | dragged_back | canceled_touch | tabbed_away

test "an early press that strays from the button neither begins a game nor jams it" {
  set_time_limit(120s)

  (straying, tab) = (each(Straying.all), open_story(fatal_dawn().rest()))
  wait(500ms)
  match straying {
    :dragged_off | :dragged_back => {
      push(tab, :mouse)
      tab.point_at(css(".panel h2"), 5.0, 5.0)
      wait(2s)
      if straying == :dragged_back { tab.point_at(main_button, 20.0, 20.0) }
      tab.pointer_up()
    }
    :canceled_touch => {
      push(tab, :finger)
      tab.cancel_touch()
    }
    :tabbed_away => {
      push(tab, :space)
      tab.press("shift+tab")
      tab.key_up("space")
    }
  }

  wait(quiet_second)
  expect_one_press_to_begin(tab, fatal_dawn(), :mouse)
}

test "time counts toward an ending's second only while its own standings are in sight" {
  set_time_limit(120s)

  obstacle =
    each(Obstacle.hidden_tab, Obstacle.small_window, Obstacle.leaflet, Obstacle.another_game)
  tab = open_story(seventh_dawn().rest())
  wait(each(100ms, 800ms))
  match obstacle {
    :hidden_tab => tab.hide()
    :small_window => tab.resize(390, 600)
    :leaflet => tab.click("See who lied")
    else => {}
  }

  wait(3s)
  match obstacle {
    :hidden_tab => tab.show()
    :small_window => tab.resize(390, 900)
    :leaflet => tab.click("Close")
    else => save_elsewhere(tab, fatal_dawn().rest().save)
  }

  wait(990ms)
  expect tab.is_disabled("Play again")
  wait(200ms)
  expect tab.is_enabled("Play again")
}

test "once the ending's button is available, it stays so through a look at the ledger" {
  tab = open_story(seventh_dawn().rest())
  wait(quiet_second)
  expect tab.is_enabled("Play again")
  tab.click("See who lied")
  wait(2s)
  tab.click("Close")
  expect_one_press_to_begin(tab, seventh_dawn(), :mouse)
}

test "a right click isn't a press, so it doesn't start the ending's second afresh" {
  tab = open_story(fatal_dawn())
  wait(3s)
  tab.click("See how it ends")
  wait(700ms)
  tab.right_click(main_button)
  expect_waiting(tab, fatal_dawn())
  wait(700ms)
  expect_one_press_to_begin(tab, fatal_dawn(), :mouse)
}

test "the ledger and the top bar's new game don't wait for the ending's second" {
  tab = open_story(seventh_dawn())
  wait(3s)
  tab.click("See how it ends")
  tab.click("See who lied")
  expect tab.count(css(".testimony")) == 7 * 5
  tab.click("Close")
  tab.click("New game")
  expect tab.is_visible("Night 1 of 7")
}

test "a game can be ended and another begun by keyboard alone, even in a small window" {
  set_time_limit(120s)

  tab = open_story(seventh_dawn())
  (width, height) = each((1280, 800), (390, 600), (740, 320))
  tab.resize(width, height)
  tab.focus("See how it ends")
  wait(3s)
  tab.press("enter")
  for _ in 0..2 {
    if not tab.is_focused("Play again") { tab.press("tab") }
  }

  wait(2s)
  expect tab.is_focused("Play again")
  tab.press("enter")
  expect tab.is_visible("Night 1 of 7")
}
