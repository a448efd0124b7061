// With seed 4, the speeds are 3, 4, 6, 4 and 3 on night 1, and 6, 3, 5, 3 and 3 on night 2.
import test_tabs { css, open_tab, role }
import ./helpers { offer }
import ./mice { Mouse }
import ./playing { open_game, open_story }
import ./stories { Story, poor_seed, said, you_call }

with test_tabs

test "the ledger starts empty" {
  tab = open_tab("/")
  tab.click("Ledger")
  expect tab.is_visible("Nobody has run yet.")
}

test "during the game, the ledger shows only the player's cards and those that were exposed" {
  tab = open_story(Story(4).nights([:pip, :bramble]).rest())
  tab.click("Ledger")
  expect tab.is_visible("Pip woke the cat") and tab.is_visible("Bramble belled it for 0")
  truths = tab.texts(css(".testimony small"))
  expect truths[..5] == ["had 3, caught", "true", "had 6, caught", "true", "had 3, caught"]
  expect truths[5..] == ["had 6, caught", "hidden", "had 5, unseen", "hidden", "hidden"]
  expect tab.texts(css(".testimony")).all(cell => cell.starts_with("Said 4"))
}

test "at the end, the ledger shows the lies that nobody caught" {
  tab = open_story(Story(4).nights([:pip, :bramble, :bramble, :pip]).rest())
  tab.click("See who lied")
  expect tab.texts(css(".testimony small"))[5..10]
    == ["had 6, caught", "had 3, unseen", "had 5, unseen", "had 3, unseen", "had 3, unseen"]
}

test "the ledger gives each mouse's claim, and the purse that the runner took" {
  pledges = [offer(:nettle, 3), offer(:sloe, 2), offer(:nettle, 1), :pass, :pass]
  tab = open_game(1, said([6, 5, 4, 3, 2], pledges, [:nettle; 5]) + [:roll, :roll])
  tab.click("Ledger")
  expect tab.is_visible("Nettle belled it for 4")
  expect tab.texts(css(".testimony")) == [
    "Said 6 hidden",
    "Said 5 hidden",
    "Said 4 had 5, unseen",
    "Said 3 had 2, caught",
    "Said 2 hidden",
  ]
}

test "from each dawn on, the ledger says who called whom, and what was really paid" {
  // This is `poor_player`'s game, but for a lie and a call on the first night.
  pledges = [:pass, :call(:sloe), offer(:nettle, 6), :pass, :pass]
  first = Story(poor_seed).night(:nettle, liar: :sloe, pledges: pledges)
  tab = open_story(first.night(:nettle).night(:sloe, pledges: you_call(:nettle)))
  tab.click("Ledger")
  expect tab.texts(css(".challenge"))
    == ["Pip called Sloe. Sloe paid 2.", "Nobody called.", "You called Nettle. You paid 1."]

  first_night = tab.texts(css(".testimony small"))
  expect first_night[..2] == ["hidden", "hidden"] and first_night[4].ends_with("caught")
}

test "a ledger with a call on all seven nights keeps every mouse in view" {
  set_time_limit(120s)

  var story = Story(366)
  for runner in [Mouse.pip, :bramble, :you, :nettle, :sloe, :pip, :sloe] {
    story =
      story.night(runner, liar: runner, pledges: [:pass, :pass, :pass, :call(:bramble), :pass])
  }

  tab = open_story(story)
  tab.click("Ledger")
  for width in [340, 390, 768, 1024, 1280] {
    tab.resize(width, 700)
    sheet = tab.bounding_box(role(:dialog))
    sloes = tab.bounding_box(css("tbody tr:first-child td:last-child .testimony"))
    expect sloes.x + sloes.width <= sheet.x + sheet.width
  }
}
