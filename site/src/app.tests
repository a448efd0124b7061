import test_tabs { css, open_tab, wait }

with test_tabs

test "nobody speaks until the player sits down, and then the rivals speak in turn" {
  tab = open_tab("/")
  wait(10s)
  expect tab.texts(css(".seat h2")) == ["Bramble", "Pip", "You", "Nettle", "Sloe"]
  expect tab.texts(css(".held")) == ["6"; 5] and tab.texts(css(".claimed")) == ["–"; 5]
  tab.click("Take your seat")
  expect tab.texts(css(".speaking h2")) == ["Bramble"]
  wait(1s)
  expect tab.texts(css(".speaking h2")) == ["Pip"]
  wait(1m)
  expect tab.texts(css(".speaking h2")) == ["You"]
}

test "a reload goes on with the same game" {
  tab = open_tab("/")
  tab.click("Take your seat")
  wait(5s)
  before = tab.screen()
  tab.reload()
  expect tab.screen() == before and not tab.is_visible("Take your seat")
}

test "two tabs share a game, and neither lets a rival speak for the player" {
  (first, second) = (open_tab("/"), open_tab("/"))
  first.click("Take your seat")
  wait(10s)
  expect first.texts(css(".speaking h2")) == ["You"]
  expect second.texts(css(".seat")) == first.texts(css(".seat"))
}

test "a damaged save leads back to the welcome" {
  tab = open_tab("/")
  tab.store(:local, "who-bells-the-cat", `{"seed":1,"moves":[{"say":{"declare":99}}]}`)
  tab.reload()
  expect tab.is_visible("Take your seat")
}

test "the game can be played when nothing can be saved" {
  tab = open_tab("/")
  tab.set_storage_full(true)
  tab.click("Take your seat")
  wait(10s)
  expect tab.texts(css(".speaking h2")) == ["You"]
}
