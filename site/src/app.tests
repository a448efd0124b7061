import test_tabs { css, open_tab, wait }
import ./helpers { offer }
import ./playing { attend_meeting, open_game, proceed, said }

with test_tabs

test "nobody speaks until the player sits down, and then the rivals speak in turn" {
  tab = open_tab("/")
  wait(10s)
  expect tab.texts(css(".seat h2")) == ["Bramble", "Pip", "You", "Nettle", "Sloe"]
  expect tab.texts(css(".held")) == ["6"; 5] and tab.texts(css(".claimed")) == ["–"; 5]
  tab.click("Take your seat")
  expect tab.texts(css(".speaking h2")) == ["Bramble"]
  wait(1s)
  expect tab.texts(css(".speaking h2")) == ["Pip"]
  wait(1m)
  expect tab.texts(css(".speaking h2")) == ["You"]
}

test "a reload goes on with the same game" {
  tab = open_tab("/")
  tab.click("Take your seat")
  wait(5s)
  before = tab.screen()
  tab.reload()
  expect tab.screen() == before and not tab.is_visible("Take your seat")
}

test "two tabs share a game, and neither lets a rival speak for the player" {
  (first, second) = (open_tab("/"), open_tab("/"))
  first.click("Take your seat")
  wait(10s)
  expect first.texts(css(".speaking h2")) == ["You"]
  expect second.texts(css(".seat")) == first.texts(css(".seat"))
}

test "a damaged save leads back to the welcome" {
  tab = open_tab("/")
  tab.store(:local, "who-bells-the-cat", `{"seed":1,"moves":[{"say":{"declare":99}}]}`)
  tab.reload()
  expect tab.is_visible("Take your seat")
}

test "the game can be played when nothing can be saved" {
  tab = open_tab("/")
  tab.set_storage_full(true)
  tab.click("Take your seat")
  wait(10s)
  expect tab.texts(css(".speaking h2")) == ["You"]
}

test "the commentary follows the meeting and the run" {
  tab = open_game(1, said([4; 5], [:pass; 5], [:pip; 5]))
  expect tab.texts(css(".commentary")) == ["Sloe: “I choose Pip. Nothing personal.”"]
  tab.click("Hand Pip the bell")
  wait(1300ms)
  expect tab.texts(css(".commentary")) == ["A 3, which makes 5."]
  wait(5s)
  expect tab.texts(css(".commentary")) == ["Belled! Pip claimed 4, and it was true."]
}

test "a crowded election fits a phone, a tablet and a laptop" {
  set_time_limit(120s)

  tab = open_game(1, said([4; 5], [offer(:sloe, 6); 4] + [:pass], [:sloe; 5]))
  wait(1s)
  for width in [340, 390, 768, 1024, 1280] {
    tab.resize(width, 700)
    expect not tab.overflows_horizontally(css("html"))
    expect not tab.overflows_horizontally(css(".mouse-sloe .plate"))
  }
}

test "a whole game can be played, and each night's gains add up to the cheese that's shown" {
  set_time_limit(120s)

  tab = open_game(each(2, 3))
  var totals = [6; 5]
  for night in 1..=7 {
    expect tab.is_visible("Night {night} of 7")
    attend_meeting(tab)
    expect tab.count(css(".runner")) == 1 and tab.count(css(".mood-away")) == 1
    proceed(tab)
    for seat, gain in tab.texts(css(".accounts b")) {
      totals[seat] += gain.replace("−", "-").to_int() else panic("{gain} isn't a number")
    }

    expect tab.texts(css(".held")) == totals.map(total => "{total}")
    proceed(tab)
    if tab.count(css(".flame")) == 0 { break }
  }

  expect tab.is_visible("Play again")
}

test "a claim can be made with the keyboard alone" {
  tab = open_tab("/")
  tab.press_in("Take your seat", "enter")
  wait(5s)
  for key in ["tab", "space", "right", "tab", "enter"] { tab.press(key) }
  expect tab.texts(css(".mouse-you .claimed")) == ["3"]
}

test "random clicks and reloads never break the page" {
  set_time_limit(120s)

  open_tab("/").run_random_steps(150)
}
