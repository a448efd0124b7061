import json
import test_tabs { BrowserTab, css, open_tab, role, wait }
import ./helpers { no_pledges }
import ./playing {
  attend_meeting, choose, open_game, open_story, proceed, save_elsewhere, saved_by, saved_text,
  store_text,
}
import ./stories { Story, said }

with test_tabs

test "a welcome that's out of date joins the game that another tab has begun" {
  tab = open_tab("/")
  save_elsewhere(tab, Story(1).nights([:pip]).rest().save, is_heard: false)
  tab.click("Take your seat")
  expect tab.is_visible("Night 2 of 7")
}

test "agreeing to abandon one colony doesn't abandon another that has begun since" {
  tab = open_game(4)
  tab.click("New game")
  newer = Story(1).nights([:pip, :bramble]).rest().save
  save_elsewhere(tab, newer)
  tab.click("Start over")
  expect saved_by(tab) == newer
}

test "agreeing to abandon a colony doesn't undo play in it that the tab hasn't seen" {
  tab = open_game(4)
  tab.click("New game")
  later = Story(4).nights([:pip]).rest().save
  save_elsewhere(tab, later, is_heard: false)
  tab.click("Start over")
  expect saved_by(tab) == later and tab.is_visible("Night 2 of 7")
}

test "a game that an earlier version saved goes on, and doesn't come back once it's abandoned" {
  tab = open_tab("/")
  moves = said([4; 5], [:pass, :pass])
  store_text(tab, json.encode(Save { seed: 1, moves }), area: :local)
  tab.reload()
  tab.click("Pledge nothing")
  expect saved_by(tab) == Save { seed: 1, moves: moves + [:say(:pass)] }
  tab.click("New game")
  tab.click("Start over")
  tab.reload()
  expect tab.texts(css(".claimed")) == ["–"; 5]
}

// This was written when every raid was 2, which left Bramble with 6 and the player with 7.
const old_dawn = `{"seed":1,"moves":[{"say":{"declare":4}},{"say":{"declare":4}},`
  + `{"say":{"declare":5}},{"say":{"declare":2}},{"say":{"declare":5}},`
  + `{"say":{"pledge":{"to":"sloe","amount":2}}},{"say":"pass"},`
  + `{"say":{"pledge":{"to":"sloe","amount":1}}},{"say":{"pledge":{"to":"pip","amount":2}}},`
  + `{"say":"pass"},{"say":{"vote":"sloe"}},{"say":{"vote":"sloe"}},{"say":{"vote":"sloe"}},`
  + `{"say":{"vote":"sloe"}},{"say":{"vote":"sloe"}},"roll","roll","roll","roll","roll"]}`

test "a dawn that was saved before the larger raid opens with it, and plays on to the end" {
  set_time_limit(120s)

  tab = open_tab("/")
  store_text(tab, old_dawn)
  tab.reload()
  expect tab.texts(css(".held")) == ["7", "8", "8", "8", "9"] and tab.count(css(".miser")) == 0
  expect tab.texts(css(".accounts small")) == [
    "raided 3, paid 2",
    "raided 2",
    "raided 3, paid 1",
    "raided 2, got 2 back",
    "took the purse",
  ]

  play_on_from_first_dawn(tab)
}

// This was written before there were calls or nerve, which left Bramble with 9.
const old_boast = `{"seed":64,"moves":[{"say":{"declare":6}},{"say":{"declare":3}},`
  + `{"say":{"declare":4}},{"say":{"declare":4}},{"say":{"declare":5}},`
  + `{"say":"pass"},{"say":{"pledge":{"to":"bramble","amount":1}}},{"say":"pass"},`
  + `{"say":{"pledge":{"to":"bramble","amount":2}}},{"say":"pass"},`
  + `{"say":{"vote":"bramble"}},{"say":{"vote":"bramble"}},{"say":{"vote":"bramble"}},`
  + `{"say":{"vote":"bramble"}},{"say":{"vote":"bramble"}},"roll","roll","roll","roll"]}`

test "a dawn that was saved before nerve opens with it, and plays on to the end with calls" {
  set_time_limit(120s)

  tab = open_tab("/")
  store_text(tab, old_boast)
  tab.reload()
  expect tab.texts(css(".held")) == ["11", "8", "8", "7", "8"]
  play_on_from_first_dawn(tab)
  expect saved_by(tab).moves.any(move => move is :say(:call(_)))
}

// This was written before there were shouts, at the player's ballot on the second night.
const old_ballot = `{"seed":64,"moves":[{"say":{"declare":6}},{"say":{"declare":3}},`
  + `{"say":{"declare":4}},{"say":{"declare":4}},{"say":{"declare":5}},`
  + `{"say":{"pledge":{"to":"sloe","amount":2}}},{"say":{"pledge":{"to":"bramble","amount":1}}},`
  + `{"say":{"pledge":{"to":"bramble","amount":1}}},`
  + `{"say":{"pledge":{"to":"bramble","amount":2}}},{"say":{"call":"bramble"}},`
  + `{"say":{"vote":"sloe"}},{"say":{"vote":"bramble"}},{"say":{"vote":"sloe"}},`
  + `{"say":{"vote":"bramble"}},{"say":{"vote":"bramble"}},"roll","roll","roll","roll","rest",`
  + `{"say":{"declare":2}},{"say":{"declare":3}},{"say":{"declare":5}},{"say":{"declare":4}},`
  + `{"say":{"declare":6}},{"say":{"pledge":{"to":"nettle","amount":1}}},`
  + `{"say":{"pledge":{"to":"nettle","amount":1}}},{"say":"pass"},`
  + `{"say":{"pledge":{"to":"nettle","amount":2}}},{"say":{"pledge":{"to":"nettle","amount":2}}},`
  + `{"say":{"vote":"nettle"}}]}`

test "a ballot that was saved before shouts opens with the same cheese and votes, and can be one" {
  tab = open_tab("/")
  store_text(tab, old_ballot)
  tab.reload()
  expect tab.is_visible("Night 2 of 7") and tab.is_visible("Who bells the cat?")
  expect tab.texts(css(".held")) == ["8", "8", "8", "7", "10"]
  expect tab.texts(css(".votes")) == ["0", "0", "0", "8", "0"]
  tab.click(css(".shout input"))
  choose(tab, "Sloe")
  tab.click("Shout for Sloe")
  expect tab.texts(css(".held")) == ["8", "8", "7", "7", "10"]
  expect tab.texts(css(".votes")) == ["0", "0", "0", "8", "4"]
}

// This was written when rivals would stake the last candle on a face-up 2, and three just had.
const old_grudge = `{"seed":5059,"moves":[{"say":{"declare":2}},{"say":{"declare":2}},`
  + `{"say":{"declare":6}},{"say":{"declare":3}},{"say":{"declare":6}},{"say":{"call":"pip"}},`
  + `{"say":{"pledge":{"to":"you","amount":1}}},{"say":"pass"},`
  + `{"say":{"pledge":{"to":"you","amount":2}}},{"say":{"pledge":{"to":"you","amount":2}}},`
  + `{"say":{"vote":"pip"}},{"say":{"vote":"you"}},{"say":{"vote":"sloe"}},{"say":{"vote":"you"}},`
  + `{"say":{"vote":"you"}},"roll","roll","roll","rest",{"say":{"declare":4}},`
  + `{"say":{"declare":6}},{"say":{"declare":3}},{"say":{"declare":6}},{"say":{"declare":5}},`
  + `{"say":{"pledge":{"to":"sloe","amount":1}}},{"say":"pass"},`
  + `{"say":{"pledge":{"to":"sloe","amount":2}}},{"say":{"call":"you"}},`
  + `{"say":{"pledge":{"to":"sloe","amount":2}}},{"say":{"vote":"you"}},{"say":{"vote":"sloe"}},`
  + `{"say":{"vote":"you"}},{"say":{"vote":"you"}},{"say":{"vote":"you"}},"roll","roll","roll",`
  + `"roll","rest",{"say":{"declare":6}},{"say":{"declare":3}},{"say":{"declare":5}},`
  + `{"say":{"declare":6}},{"say":{"declare":2}},{"say":"pass"},{"say":{"call":"you"}},`
  + `{"say":{"pledge":{"to":"bramble","amount":1}}},{"say":"pass"},{"say":"pass"},`
  + `{"say":{"vote":"bramble"}},{"say":{"vote":"you"}},{"say":{"vote":"you"}},`
  + `{"say":{"vote":"you"}},{"say":{"vote":"you"}},"roll","roll","roll","roll","roll","rest",`
  + `{"say":{"declare":2}},{"say":{"declare":3}},{"say":{"declare":4}},{"say":{"declare":2}},`
  + `{"say":{"declare":6}},{"say":{"call":"pip"}},{"say":{"pledge":{"to":"bramble","amount":1}}},`
  + `{"say":{"pledge":{"to":"you","amount":2}}},{"say":"pass"},{"say":"pass"},`
  + `{"say":{"vote":"you"}},{"say":{"vote":"you"}},{"say":{"vote":"you"}},{"say":{"vote":"you"}},`
  + `{"say":{"vote":"bramble"}},"roll","roll","roll","roll","roll","rest",{"say":{"declare":2}},`
  + `{"say":{"declare":3}},{"say":{"declare":6}},{"say":{"declare":6}},{"say":{"declare":4}},`
  + `{"say":{"call":"you"}},{"say":{"pledge":{"to":"pip","amount":1}}},{"say":"pass"},`
  + `{"say":"pass"},{"say":{"pledge":{"to":"pip","amount":1}}},{"say":{"vote":"pip"}},`
  + `{"say":{"vote":"pip"}},{"say":{"vote":"pip"}},{"say":{"vote":"pip"}},{"say":{"vote":"pip"}},`
  + `"roll","roll","roll","roll","roll","roll","rest",{"say":{"declare":3}},{"say":{"declare":5}},`
  + `{"say":{"declare":6}},{"say":{"declare":3}},{"say":{"declare":6}},{"say":{"call":"you"}},`
  + `{"say":"pass"},{"say":"pass"},{"say":{"pledge":{"to":"sloe","amount":1}}},{"say":"pass"},`
  + `{"say":{"vote":"sloe"}},{"say":{"vote":"sloe"}},{"say":{"vote":"sloe"}},`
  + `{"say":{"vote":"sloe"}},{"say":{"vote":"sloe"}},"roll","roll","roll","roll","roll","roll",`
  + `"rest",{"say":{"declare":3}},{"say":{"declare":6}},{"say":{"declare":5}},`
  + `{"say":{"declare":5}},{"say":{"declare":6}},{"say":{"call":"you"}},{"say":"pass"},`
  + `{"say":{"pledge":{"to":"sloe","amount":2}}},{"say":"pass"},`
  + `{"say":{"pledge":{"to":"sloe","amount":2}}},{"say":{"vote":"bramble"}},`
  + `{"say":{"vote":"nettle"}},{"say":{"vote":"you"}},{"say":{"vote":"you"}},`
  + `{"say":{"vote":"you"}}]}`

test "a hopeless run that rivals voted for in an earlier version still goes ahead" {
  tab = open_tab("/")
  store_text(tab, old_grudge)
  tab.reload()
  expect tab.is_visible("Night 7 of 7") and tab.count(css(".flame")) == 1
  expect tab.is_visible("They're sending you.") and tab.is_visible("Elected with 6 votes.")
}

fn play_on_from_first_dawn(tab: BrowserTab) {
  wait(3s)
  tab.click("On to night 2")
  for night in 2..=7 {
    expect tab.is_visible("Night {night} of 7")
    attend_meeting(tab)
    proceed(tab)
    proceed(tab)
    if tab.count(css(".flame")) == 0 { break }
  }

  expect tab.is_visible("Play again")
}

type Screen =
  | welcome
  | listening
  | claiming
  | pledging
  | voting
  | shouting
  | sending
  | running
  | dawn
  | ending

fn save_showing(screen: Screen) -> Save {
  elected = said([4; 5], no_pledges, [:pip; 5])
  moves: List<Move> = match screen {
    :welcome => return Save {}
    :listening => []
    :claiming => elected[..2]
    :pledging => elected[..7]
    :voting | :shouting => elected[..12]
    :sending => elected
    :running => elected + [:roll]
    :dawn => elected + [:roll; 4]
    :ending => return Story(4).nights([:pip, :pip, :bramble]).rest().save
  }

  Save { seed: 4, moves }
}

// Opens a screen and fills in whatever it asks, without pressing its main button.
fn open_half_done(screen: Screen) -> BrowserTab {
  tab = open_tab("/")
  save_elsewhere(tab, save_showing(screen))
  if screen == :claiming { choose(tab, "Speed 6") }
  if screen is :pledging | :voting | :shouting { choose(tab, "Sloe") }
  if screen == :pledging { tab.click("More cheese") }
  if screen == :shouting { tab.click(css(".shout input")) }
  if screen is :dawn | :ending { wait(3s) }
  tab
}

test "no button or timer on any screen changes a game that its tab hasn't seen" {
  set_time_limit(120s)

  (screen, button) = (each(Screen.all), each(css(".panel .primary"), role(:button, "New game")))
  tab = open_half_done(screen)
  unseen = Story(1).nights([:pip, :bramble]).rest().save
  save_elsewhere(tab, unseen, is_heard: false)
  if tab.count(button) == 1 and tab.is_enabled(button) { tab.click(button) }
  if tab.count(role(:button, "Start over")) == 1 { tab.click("Start over") }
  wait(5s)
  expect saved_by(tab) == unseen
}

test "a tab that catches up with another night or game shows just what a reload would" {
  set_time_limit(120s)

  screen = each(Screen.claiming, :pledging, :voting, :shouting)
  so_far = save_showing(screen).moves

  // Both are at the same step. The player's turns come one sooner on the second night.
  sooner = so_far[..so_far.size - 1]
  later = each(Story(4).nights([:pip]).rest().then(sooner).save, Save { seed: 1, moves: so_far })

  tab = open_half_done(screen)
  question = tab.texts(css(".panel h2"))
  save_elsewhere(tab, later)
  expect tab.texts(css(".panel h2")) == question
  caught_up = tab.screen()
  tab.reload()
  expect caught_up == tab.screen()
}

const unreadable_news = "There's a saved game that this page can't read."

fn cut_short(save: Save) -> Text {
  text = json.encode(save)
  text.first_bytes(text.size - 20)
}

test "a save that's cut short is reported, and replaced only once that's confirmed" {
  tab = open_tab("/")
  if each(false, true) { store_text(tab, old_dawn, area: :local) }
  text = cut_short(Story(64).nights([:bramble]).rest().save)
  store_text(tab, text)
  tab.reload()
  expect tab.is_visible(unreadable_news) and tab.has_text(css(".panel"), "Try reloading")
  tab.click("Start a new game")
  tab.click("Keep it")
  wait(5s)
  expect saved_text(tab) == text and tab.is_visible(unreadable_news)

  tab.click("Start a new game")
  tab.click("Replace it")
  expect tab.is_visible("Night 1 of 7") and tab.texts(css(".held")) == ["6"; 5]
  wait(5s)
  tab.reload()
  expect tab.is_visible("How swift do you say you are?")
}

// Texts that were damaged, or that a later version might write.
const unreadable_texts = [
  `{"seed":4,"moves":[{"say":{"decl`,
  `{"seed":4,"moves":[{"say":{"declare":99}}]}`,
  `{"seed":4,"moves":[{"say":{"whisper":"pip"}}]}`,
  `{"version":2,"game":{"seed":4,"moves":[]}}`,
  `{"moves":["roll"]}`,
  "",
]

test "any text that isn't a game is reported, and no older game stands in for it" {
  (text, tab) = (each(unreadable_texts), open_tab("/"))
  store_text(tab, old_dawn, area: :local)
  store_text(tab, text, area: each(:unsent, :local))
  expect tab.is_visible(unreadable_news)
  tab.reload()
  expect tab.is_visible(unreadable_news) and tab.texts(css(".claimed")) == ["–"; 5]
}

test "no button or timer on any screen replaces a save that has become unreadable" {
  set_time_limit(120s)

  (screen, button) = (each(Screen.all), each(css(".panel .primary"), role(:button, "New game")))
  tab = open_half_done(screen)

  // An earlier version left the very game that's on the screen.
  store_text(tab, json.encode(save_showing(screen)), area: :local)
  store_text(tab, unreadable_texts[0], is_heard: false)
  if tab.count(button) == 1 and tab.is_enabled(button) { tab.click(button) }
  if tab.count(role(:button, "Start over")) == 1 { tab.click("Start over") }
  wait(5s)
  expect saved_text(tab) == unreadable_texts[0]
}

test "a press that finds the save unreadable says so" {
  tab = open_half_done(each(Screen.welcome, :claiming, :ending))
  store_text(tab, unreadable_texts[0], is_heard: false)
  tab.click(css(".panel .primary"))
  expect tab.is_visible(unreadable_news)
}

test "agreeing to replace one save doesn't replace another that has come since" {
  tab = open_tab("/")
  store_text(tab, unreadable_texts[0])
  tab.click("Start a new game")
  newer = each("{unreadable_texts[2]}", json.encode(save_showing(:claiming)))
  store_text(tab, newer, is_heard: each(true, false))
  tab.click("Replace it")
  expect saved_text(tab) == newer
}

test "a save that can be read isn't held up by an earlier version's that can't" {
  tab = open_story(Story(4).nights([:pip]).rest())
  store_text(tab, unreadable_texts[0], area: :local)
  tab.reload()
  wait(5s)
  expect tab.is_visible("Night 2 of 7") and tab.is_visible("How swift do you say you are?")
}

test "a game that couldn't be saved doesn't replace an unreadable save once there's room" {
  tab = open_game(4)
  tab.set_storage_full(true)
  wait(1s)
  tab.set_storage_full(false)
  store_text(tab, unreadable_texts[0], is_heard: each(true, false))
  wait(5s)
  expect saved_text(tab) == unreadable_texts[0]
  expect tab.is_visible(unreadable_news)
}
