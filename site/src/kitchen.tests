// On the first night of seed 4, Pip has speed 4 and the player 6. The dice are 1, 0, 0, 0, 2 and 3.
import test_tabs { css, wait }
import ./helpers { no_pledges }
import ./playing { open_game, open_story, proceed }
import ./stories { Story, said }

with test_tabs

test "the dice land one at a time, and carry the bell to the cat" {
  tab = open_game(4, said([4; 5], no_pledges, [:you; 5]))
  expect tab.count(css(".step")) == 5 and tab.count(css(".runner .mouse-you .bell")) == 1
  tab.click("Take the bell and run")
  for at, total in [1, 1, 1, 1, 3, 6] {
    expect tab.count(css(".die")) == at + 1 and tab.count(css(".pip")) == total
    expect tab.count(css(".passed")) == min(total, 5)
    wait(1210ms)
  }

  expect tab.count(css(".cat-belled .bell")) == 1 and tab.count(css(".runner .bell")) == 0
}

test "a runner who falls short is left where the dice ran out" {
  tab = open_game(4, said([4; 5], no_pledges, [:pip; 5]))
  proceed(tab)
  expect tab.count(css(".die")) == 4 and tab.count(css(".cat-pouncing")) == 1
  expect tab.attribute(css(".passed"), "transform") == "translate(202 258)"
  expect (tab.attribute(css(".runner"), "style") else "").contains("202px 248px")
}

test "later in the week the cat sleeps further away" {
  tab = open_story(Story(4).nights([:you, :you]).rest())
  expect tab.texts(css(".step")) == ["1", "2", "3", "4", "5", "6"]
  expect tab.count(css(".cat-asleep")) == 1 and tab.count(css(".runner, .die")) == 0
}
