// A few games from their first claim, with the rivals making their own choices.
import test_tabs { css, wait }
import ./cards { Speed }
import ./game { Game }
import ./nights { Night }
import ./players { plain_player, play_out }
import ./playing { choose, open_game, open_story }
import ./stories { belling_seed }

with test_tabs

fn players_claims(game: Game) -> List<Speed> {
  game.reports.filter_map(report => report.council.claim_of(:you))
}

fn waking_nights(game: Game) -> List<Night> {
  game.reports.filter(report => not report.is_belled).map(report => report.council.night)
}

test "the cat wins if the last candle goes out on the seventh night" {
  story = play_out(8, plain_player)
  (game, tab) = (story.game, open_story(story))
  expect players_claims(game) == [3, 4, 3, 4, 5, 5, 5] and waking_nights(game) == [1, 3, 7]
  expect game.runner() == :you
  expect tab.is_visible("The cat wins.")
  expect tab.has_text(css(".panel"), "On night 7 it followed the runner home.")
  expect tab.texts(css(".accounts .name")) == ["Sloe", "Nettle", "Pip", "You", "Bramble"]
  expect tab.texts(css(".accounts b")) == ["16", "10", "9", "7", "6"]
}

test "three mice share the win, though the seventh run fails" {
  story = play_out(22, plain_player)
  (game, tab) = (story.game, open_story(story))
  expect players_claims(game) == [3, 4, 4, 2, 4, 6, 5] and waking_nights(game).last() == 7
  expect game.runner() == :bramble and tab.count(css(".flame")) == 1
  expect tab.is_visible("Bramble, Pip and Sloe share the win.")
  expect tab.texts(css(".accounts .name")) == ["Bramble", "Pip", "Sloe", "You", "Nettle"]
  expect tab.texts(css(".accounts b")) == ["15", "15", "15", "13", "11"]
  expect tab.texts(css(".accounts small"))[4] == "never left home"
}

test "an honest player wins, and then sees who lied" {
  story = play_out(27, plain_player)
  (game, tab) = (story.game, open_story(story))
  expect players_claims(game) == [4, 5, 4, 6, 3, 3, 4] and waking_nights(game) == [1, 5]
  expect tab.is_visible("You win!")
  expect tab.texts(css(".accounts .name")) == ["You", "Pip", "Nettle", "Bramble", "Sloe"]
  expect tab.texts(css(".accounts b")) == ["19", "16", "16", "12", "9"]

  tab.click("See who lied")
  third_night = "tbody tr:nth-child(3)"
  expect tab.has_text(css(third_night), "Sloe belled it for 2")
  expect tab.texts(css("{third_night} .challenge")) == ["Nettle called Sloe. Sloe paid 2."]
  expect tab.texts(css("{third_night} .testimony"))
    == ["Said 4 true", "Said 2 true", "Said 4 true", "Said 3 had 5, unseen", "Said 6 had 5, caught"]
}

// This is the night that README.md walks through.
test "a player who plays slow stays home, while Bramble's boast comes off" {
  tab = open_game(belling_seed)
  wait(5s)
  expect tab.texts(css(".hand strong")) == ["Your secret speed is 4."]
  choose(tab, "Speed 2")
  tab.click("Claim speed 2")
  wait(10s)
  expect tab.texts(css(".check")) == [
    "Speeds total 20, and the claims total 20, or 22 with the speeds you know. "
      + "Someone else is boasting.",
  ]

  tab.click("Pledge nothing")
  wait(10s)
  choose(tab, "Sloe")
  tab.click("Vote for Sloe")
  wait(5s)
  expect tab.is_visible("Elected with 13 votes.") and tab.has_text(css(".panel"), "a purse of 5")

  tab.click("Hand Bramble the bell")
  wait(10s)
  expect tab.is_visible("The cat is belled!")
  expect tab.is_visible("Bramble claimed 6, but had 4. A lie!")
  expect tab.has_text(css(".revelation"), "The dice made 6, and 5 were needed.")
  expect tab.count(css(".stamp")) == 1 and tab.texts(css(".mouse-bramble .stamp")) == ["Lied"]
  expect tab.texts(css(".repute")) == ["Boaster", "Untested", "Untested", "Untested", "Untested"]
  expect tab.texts(css(".held")) == ["13", "8", "8", "7", "7"]
}
