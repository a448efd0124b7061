import test_tabs { css, open_tab, wait }
import ./game { Move }
import ./helpers { offer }
import ./mice { Mouse }
import ./playing { attend_meeting, choose, open_game, proceed }
import ./stories { belling_seed, said, true_claims }

with test_tabs

test "nobody speaks until the player sits down, and then the rivals speak in turn" {
  tab = open_tab("/")
  wait(10s)
  expect tab.texts(css(".seat h2")) == ["Bramble", "Pip", "You", "Nettle", "Sloe"]
  expect tab.texts(css(".held")) == ["6"; 5] and tab.texts(css(".claimed")) == ["–"; 5]
  tab.click("Take your seat")
  expect tab.texts(css(".speaking h2")) == ["Bramble"]
  wait(1s)
  expect tab.texts(css(".speaking h2")) == ["Pip"]
  wait(1m)
  expect tab.texts(css(".speaking h2")) == ["You"]
}

// The words on the page, apart from who's sweating, which is meant to be a hint.
fn words_shown(seed: Int, moves: [Move]) -> Text {
  tab = open_game(seed, moves)
  var words = tab.screen()
  tab.close()
  for mouse in Mouse.all { words = words.replace("{mouse.title} is sweating. ", "") }
  words
}

// Seeds 1 and 0 deal the player the same cards. The rivals' speeds are 4, 4, 2 and 5 with the
// first, and 2, 6, 3 and 4 with the second.
test "until the run, the page reads the same whatever the rivals hold" {
  moves = said([4, 6, 4, 2, 5], [offer(:sloe, 2), :pass, offer(:pip, 1), :pass, :pass], [:pip; 5])
  made = moves[..each(0, 2, 4, 7, 9, 12, 15)]
  expect words_shown(1, made) == words_shown(0, made)
}

test "a call gives away no cards but the accused's" {
  moves = said([4, 6, 4, 2, 5], [:call(:you), :pass, offer(:pip, 1), :pass, :pass], [:pip; 5])
  made = moves[..each(6, 7, 12, 15)]
  expect words_shown(1, made) == words_shown(0, made)
}

test "the commentary follows the meeting and the run" {
  tab = open_game(1, said([4; 5], [:pass; 5], [:pip; 5]))
  expect tab.texts(css(".commentary")) == ["Sloe: “I choose Pip. Nothing personal.”"]
  tab.click("Hand Pip the bell")
  wait(1300ms)
  expect tab.texts(css(".commentary")) == ["A 3, which makes 5."]
  wait(5s)
  expect tab.texts(css(".commentary")) == ["Belled! Pip claimed 4, and it was true."]
}

test "the commentary gives a call with its answer, and leaves time to read them" {
  tab = open_game(1, said([4; 5], [:pass, :pass, :call(:nettle)]))
  wait(2500ms)
  expect tab.texts(css(".commentary"))
    == ["You: “That 4 is a bluff, Nettle.” Nettle: “2, then. Don't gloat, dear.”"]
  wait(1s)
  expect tab.texts(css(".speaking h2")) == ["Sloe"]
}

test "a crowded election fits a phone, a tablet and a laptop" {
  set_time_limit(120s)

  tab = open_game(1, said([4; 5], [offer(:sloe, 6); 4] + [:pass], [:sloe; 5]))
  wait(1s)
  for width in [340, 390, 768, 1024, 1280] {
    tab.resize(width, 700)
    expect not tab.overflows_horizontally(css("html"))
    expect not tab.overflows_horizontally(css(".mouse-sloe .plate"))
  }
}

test "the call, its stakes and its receipts fit a phone and a laptop" {
  set_time_limit(120s)

  pledges = [offer(:sloe, 2), :pass, :pass, :call(:you), offer(:bramble, 6)]
  moves = said([6, 3, 5, 4, 5], pledges, [:bramble; 5]) + [:roll; 4]
  made = each(7, 12, 15, 19)
  tab = open_game(belling_seed, moves[..made])
  if made == 7 { choose(tab, "Bramble") }
  for width in [340, 390, 1024] {
    tab.resize(width, 700)
    expect not tab.overflows_horizontally(css("html"))
    expect not tab.overflows_horizontally(css(".panel"))
  }
}

test "the shout, its token and its receipt fit a phone and a laptop" {
  set_time_limit(120s)

  pledges = [:pass, :call(:you), offer(:sloe, 5), :pass, :pass]
  moves = said(true_claims, pledges, [:sloe; 5], is_shouted: true) + [:roll; 5]
  made = each(12, 20)
  tab = open_game(belling_seed, moves[..made])
  if made == 12 {
    choose(tab, "You")
    tab.click(css(".shout input"))
  }

  wait(1s)
  for width in [340, 390, 1024] {
    tab.resize(width, 700)
    expect tab.is_visible(css(if made == 12 { ".shout label" } else { ".shouted" }))
    expect not tab.overflows_horizontally(css("html"))
    expect not tab.overflows_horizontally(css(".panel"))
    expect not tab.overflows_horizontally(css(".mouse-sloe .plate"))
  }
}

test "a whole game can be played, and each night's gains add up to the cheese that's shown" {
  set_time_limit(120s)

  tab = open_game(each(2, 3))
  var totals = [6; 5]
  for night in 1..=7 {
    expect tab.is_visible("Night {night} of 7")
    attend_meeting(tab)
    expect tab.count(css(".runner")) == 1 and tab.count(css(".mood-away")) == 1
    proceed(tab)
    for seat, gain in tab.texts(css(".accounts b")) {
      totals[seat] += gain.replace("−", "-").to_int() else panic("{gain} isn't a number")
    }

    expect tab.texts(css(".held")) == totals.map(total => "{total}")
    proceed(tab)
    if tab.count(css(".flame")) == 0 { break }
  }

  expect tab.is_visible("Play again")
}

test "a claim can be made with the keyboard alone" {
  tab = open_tab("/")
  tab.press_in("Take your seat", "enter")
  wait(5s)
  for key in ["tab", "space", "right", "tab", "enter"] { tab.press(key) }
  expect tab.texts(css(".mouse-you .claimed")) == ["3"]
}

test "random clicks and reloads never break the page" {
  set_time_limit(120s)

  open_tab("/").run_random_steps(150)
}
