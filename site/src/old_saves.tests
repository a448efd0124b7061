// Games that earlier versions saved. Each text is just as that version wrote it, so don't edit or
// regenerate one.
import json
import test_tabs { BrowserTab, css, open_tab, wait }
import ./playing { attend_meeting, choose, proceed, saved_by, store_text }
import ./save { Save }
import ./stories { said }

with test_tabs

test "a game that an earlier version saved goes on, and doesn't come back once it's abandoned" {
  tab = open_tab("/")
  moves = said([4; 5], [:pass, :pass])
  store_text(tab, json.encode(Save { seed: 1, moves }), area: :local)
  tab.reload()
  tab.click("Pledge nothing")
  expect saved_by(tab) == Save { seed: 1, moves: moves + [:say(:pass)] }
  tab.click("New game")
  tab.click("Start over")
  tab.reload()
  expect tab.texts(css(".claimed")) == ["–"; 5]
}

fn play_on_from_first_dawn(tab: BrowserTab) {
  wait(3s)
  tab.click("On to night 2")
  for night in 2..=7 {
    expect tab.is_visible("Night {night} of 7")
    attend_meeting(tab)
    proceed(tab)
    proceed(tab)
    if tab.count(css(".flame")) == 0 { break }
  }

  expect tab.is_visible("Play again")
}

// This was written when every raid was 2, which left Bramble with 6 and the player with 7.
pub const old_dawn = `{"seed":1,"moves":[{"say":{"declare":4}},{"say":{"declare":4}},`
  + `{"say":{"declare":5}},{"say":{"declare":2}},{"say":{"declare":5}},`
  + `{"say":{"pledge":{"to":"sloe","amount":2}}},{"say":"pass"},`
  + `{"say":{"pledge":{"to":"sloe","amount":1}}},{"say":{"pledge":{"to":"pip","amount":2}}},`
  + `{"say":"pass"},{"say":{"vote":"sloe"}},{"say":{"vote":"sloe"}},{"say":{"vote":"sloe"}},`
  + `{"say":{"vote":"sloe"}},{"say":{"vote":"sloe"}},"roll","roll","roll","roll","roll"]}`

test "a dawn that was saved before the larger raid opens with it, and plays on to the end" {
  set_time_limit(120s)

  tab = open_tab("/")
  store_text(tab, old_dawn)
  tab.reload()
  expect tab.texts(css(".held")) == ["7", "8", "8", "8", "9"] and tab.count(css(".miser")) == 0
  expect tab.texts(css(".accounts small")) == [
    "raided 3, paid 2",
    "raided 2",
    "raided 3, paid 1",
    "raided 2, got 2 back",
    "took the purse",
  ]

  play_on_from_first_dawn(tab)
}

// This was written before there were calls or nerve, which left Bramble with 9.
const old_boast = `{"seed":64,"moves":[{"say":{"declare":6}},{"say":{"declare":3}},`
  + `{"say":{"declare":4}},{"say":{"declare":4}},{"say":{"declare":5}},`
  + `{"say":"pass"},{"say":{"pledge":{"to":"bramble","amount":1}}},{"say":"pass"},`
  + `{"say":{"pledge":{"to":"bramble","amount":2}}},{"say":"pass"},`
  + `{"say":{"vote":"bramble"}},{"say":{"vote":"bramble"}},{"say":{"vote":"bramble"}},`
  + `{"say":{"vote":"bramble"}},{"say":{"vote":"bramble"}},"roll","roll","roll","roll"]}`

test "a dawn that was saved before nerve opens with it, and plays on to the end with calls" {
  set_time_limit(120s)

  tab = open_tab("/")
  store_text(tab, old_boast)
  tab.reload()
  expect tab.texts(css(".held")) == ["11", "8", "8", "7", "8"]
  play_on_from_first_dawn(tab)
  expect saved_by(tab).moves.any(move => move is :say(:call(_)))
}

// This was written before there were shouts, at the player's ballot on the second night.
const old_ballot = `{"seed":64,"moves":[{"say":{"declare":6}},{"say":{"declare":3}},`
  + `{"say":{"declare":4}},{"say":{"declare":4}},{"say":{"declare":5}},`
  + `{"say":{"pledge":{"to":"sloe","amount":2}}},{"say":{"pledge":{"to":"bramble","amount":1}}},`
  + `{"say":{"pledge":{"to":"bramble","amount":1}}},`
  + `{"say":{"pledge":{"to":"bramble","amount":2}}},{"say":{"call":"bramble"}},`
  + `{"say":{"vote":"sloe"}},{"say":{"vote":"bramble"}},{"say":{"vote":"sloe"}},`
  + `{"say":{"vote":"bramble"}},{"say":{"vote":"bramble"}},"roll","roll","roll","roll","rest",`
  + `{"say":{"declare":2}},{"say":{"declare":3}},{"say":{"declare":5}},{"say":{"declare":4}},`
  + `{"say":{"declare":6}},{"say":{"pledge":{"to":"nettle","amount":1}}},`
  + `{"say":{"pledge":{"to":"nettle","amount":1}}},{"say":"pass"},`
  + `{"say":{"pledge":{"to":"nettle","amount":2}}},{"say":{"pledge":{"to":"nettle","amount":2}}},`
  + `{"say":{"vote":"nettle"}}]}`

test "a ballot that was saved before shouts opens with the same cheese and votes, and can be one" {
  tab = open_tab("/")
  store_text(tab, old_ballot)
  tab.reload()
  expect tab.is_visible("Night 2 of 7") and tab.is_visible("Who bells the cat?")
  expect tab.texts(css(".held")) == ["8", "8", "8", "7", "10"]
  expect tab.texts(css(".votes")) == ["0", "0", "0", "8", "0"]
  tab.click(css(".shout input"))
  choose(tab, "Sloe")
  tab.click("Shout for Sloe")
  expect tab.texts(css(".held")) == ["8", "8", "7", "7", "10"]
  expect tab.texts(css(".votes")) == ["0", "0", "0", "8", "4"]
}

// This was written when rivals would stake the last candle on a face-up 2, and three just had.
const old_grudge = `{"seed":5059,"moves":[{"say":{"declare":2}},{"say":{"declare":2}},`
  + `{"say":{"declare":6}},{"say":{"declare":3}},{"say":{"declare":6}},{"say":{"call":"pip"}},`
  + `{"say":{"pledge":{"to":"you","amount":1}}},{"say":"pass"},`
  + `{"say":{"pledge":{"to":"you","amount":2}}},{"say":{"pledge":{"to":"you","amount":2}}},`
  + `{"say":{"vote":"pip"}},{"say":{"vote":"you"}},{"say":{"vote":"sloe"}},{"say":{"vote":"you"}},`
  + `{"say":{"vote":"you"}},"roll","roll","roll","rest",{"say":{"declare":4}},`
  + `{"say":{"declare":6}},{"say":{"declare":3}},{"say":{"declare":6}},{"say":{"declare":5}},`
  + `{"say":{"pledge":{"to":"sloe","amount":1}}},{"say":"pass"},`
  + `{"say":{"pledge":{"to":"sloe","amount":2}}},{"say":{"call":"you"}},`
  + `{"say":{"pledge":{"to":"sloe","amount":2}}},{"say":{"vote":"you"}},{"say":{"vote":"sloe"}},`
  + `{"say":{"vote":"you"}},{"say":{"vote":"you"}},{"say":{"vote":"you"}},"roll","roll","roll",`
  + `"roll","rest",{"say":{"declare":6}},{"say":{"declare":3}},{"say":{"declare":5}},`
  + `{"say":{"declare":6}},{"say":{"declare":2}},{"say":"pass"},{"say":{"call":"you"}},`
  + `{"say":{"pledge":{"to":"bramble","amount":1}}},{"say":"pass"},{"say":"pass"},`
  + `{"say":{"vote":"bramble"}},{"say":{"vote":"you"}},{"say":{"vote":"you"}},`
  + `{"say":{"vote":"you"}},{"say":{"vote":"you"}},"roll","roll","roll","roll","roll","rest",`
  + `{"say":{"declare":2}},{"say":{"declare":3}},{"say":{"declare":4}},{"say":{"declare":2}},`
  + `{"say":{"declare":6}},{"say":{"call":"pip"}},{"say":{"pledge":{"to":"bramble","amount":1}}},`
  + `{"say":{"pledge":{"to":"you","amount":2}}},{"say":"pass"},{"say":"pass"},`
  + `{"say":{"vote":"you"}},{"say":{"vote":"you"}},{"say":{"vote":"you"}},{"say":{"vote":"you"}},`
  + `{"say":{"vote":"bramble"}},"roll","roll","roll","roll","roll","rest",{"say":{"declare":2}},`
  + `{"say":{"declare":3}},{"say":{"declare":6}},{"say":{"declare":6}},{"say":{"declare":4}},`
  + `{"say":{"call":"you"}},{"say":{"pledge":{"to":"pip","amount":1}}},{"say":"pass"},`
  + `{"say":"pass"},{"say":{"pledge":{"to":"pip","amount":1}}},{"say":{"vote":"pip"}},`
  + `{"say":{"vote":"pip"}},{"say":{"vote":"pip"}},{"say":{"vote":"pip"}},{"say":{"vote":"pip"}},`
  + `"roll","roll","roll","roll","roll","roll","rest",{"say":{"declare":3}},{"say":{"declare":5}},`
  + `{"say":{"declare":6}},{"say":{"declare":3}},{"say":{"declare":6}},{"say":{"call":"you"}},`
  + `{"say":"pass"},{"say":"pass"},{"say":{"pledge":{"to":"sloe","amount":1}}},{"say":"pass"},`
  + `{"say":{"vote":"sloe"}},{"say":{"vote":"sloe"}},{"say":{"vote":"sloe"}},`
  + `{"say":{"vote":"sloe"}},{"say":{"vote":"sloe"}},"roll","roll","roll","roll","roll","roll",`
  + `"rest",{"say":{"declare":3}},{"say":{"declare":6}},{"say":{"declare":5}},`
  + `{"say":{"declare":5}},{"say":{"declare":6}},{"say":{"call":"you"}},{"say":"pass"},`
  + `{"say":{"pledge":{"to":"sloe","amount":2}}},{"say":"pass"},`
  + `{"say":{"pledge":{"to":"sloe","amount":2}}},{"say":{"vote":"bramble"}},`
  + `{"say":{"vote":"nettle"}},{"say":{"vote":"you"}},{"say":{"vote":"you"}},`
  + `{"say":{"vote":"you"}}]}`

test "a hopeless run that rivals voted for in an earlier version still goes ahead" {
  tab = open_tab("/")
  store_text(tab, old_grudge)
  tab.reload()
  expect tab.is_visible("Night 7 of 7") and tab.count(css(".flame")) == 1
  expect tab.is_visible("They're sending you.") and tab.is_visible("Elected with 6 votes.")
}
