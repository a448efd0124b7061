// On the first night of seed 4, the speeds are 3, 4, 6, 4 and 3, and only the player gets to the
// cat.
import test_tabs { css }
import ./helpers { no_pledges }
import ./playing { open_game, proceed, said }
import ./save { Save }

with test_tabs

test "after a success only the runner's cards are shown, and only its lie is remembered" {
  tab = open_game(4, said([5, 4, 2, 4, 3], no_pledges, [:you; 5]))
  expect tab.count(css(".seat .cards")) == 0 and tab.count(css(".mouse-you.mood-away")) == 1
  proceed(tab)
  expect tab.attribute(css(".seat .cards"), "aria-label") == "Cards 3 and 3"
  expect tab.texts(css(".speech")) == ["I can explain."]
  proceed(tab)
  expect tab.texts(css(".repute")) == ["Untested", "Untested", "Shirker", "Untested", "Untested"]
  expect tab.attribute(css(".mouse-you .repute"), "data-tip") == "Night 1: claimed 2, had 6."
  expect tab.count(css(".seat .cards")) == 0
}

test "after a failure everyone's cards are shown and judged" {
  tab = open_game(4, said([5, 4, 2, 4, 3], no_pledges, [:pip; 5]))
  proceed(tab)
  expect tab.attribute(css(".seat.mouse-nettle .cards"), "aria-label") == "Cards 1 and 3"
  expect tab.texts(css(".stamp")) == ["Lied", "True", "Lied", "True", "True"]
  expect tab.texts(css(".repute")) == ["Boaster", "Honest", "Shirker", "Honest", "Honest"]
}

test "sweat is drawn on the mice who are nervous" {
  moves = said([6; 5])
  (tab, played) = (open_game(4, moves), Save { seed: 4, moves }.replay())
  sweating = Mouse.all.filter(mouse => tab.count(css(".seat.mouse-{mouse.name} .sweat")) == 1)
  expect sweating == Mouse.all.filter(mouse => played.is_sweating(mouse))
  expect not sweating.is_empty() and not sweating.has(:you)
}
