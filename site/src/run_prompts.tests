// On the first night of seed 1, the speeds are 4, 4, 5, 2 and 5, and the dice are 2, 3, 2, 1 and 2.
// For seed 4, the speeds are 3, 4, 6, 4 and 3, and the dice are 1, 0, 0, 0, 2 and 3.
import test_tabs { css, wait }
import ./council { Statement }
import ./helpers { no_pledges, offer }
import ./playing { open_game, open_story, proceed }
import ./stories {
  Story, belling_seed, bramble_boasts, poor_player, poor_seed, said, true_claims, waking_seed,
  you_call,
}

with test_tabs

const pledges = [offer(:pip, 6), offer(:sloe, 2), offer(:pip, 2), offer(:sloe, 3), :pass]

test "a success pays the runner's pledges in full and returns the rest" {
  tab = open_game(1, said([4, 6, 4, 4, 4], pledges, [:pip; 5]))
  wait(1m)
  expect tab.is_visible("Pip must go.") and tab.is_visible("Elected with 18 votes.")
  expect tab.has_text(
    css(".panel"),
    "a purse of 8 (plus 2 for nerve, if it boasted), "
      + "any backers raid the pantry for 3 each, and the rest for 2.",
  )
  tab.click("Hand Pip the bell")
  expect tab.is_disabled("2 of 5 steps…")
  wait(15s)
  expect tab.is_visible("The cat is belled!") and tab.is_visible("Pip claimed 6, but had 4. A lie!")
  expect tab.has_text(css(".revelation"), "The dice made 8, and 5 were needed.")
  expect tab.texts(css(".accounts small")) == [
    "raided 3, paid 6",
    "took the purse and 2 for nerve, got 2 back",
    "raided 3, paid 2",
    "raided 2, got 3 back",
    "raided 2",
  ]
  expect tab.texts(css(".accounts b")) == ["−3", "+10", "+1", "+2", "+2"]
  expect tab.texts(css(".held")) == ["3", "16", "7", "8", "8"]
  tab.click("On to night 2")
  expect tab.texts(css(".held")) == ["3", "16", "7", "8", "8"]
  expect tab.texts(css(".purse")) == ["0"; 5]
}

test "a failure returns every pledge, costs everyone and names the liars" {
  tab = open_game(4, said([5, 4, 2, 4, 3], pledges, [:pip; 5]))
  proceed(tab)
  expect tab.is_visible("The cat wakes!") and tab.is_visible("Pip claimed 4, and it was true.")
  expect tab.texts(css(".accounts small"))[..2] == ["went hungry, got 6 back", "mauled, got 2 back"]
  expect tab.texts(css(".accounts b")) == ["−1", "−3", "−1", "−1", "−1"]
  expect tab.texts(css(".held")) == ["5", "3", "5", "5", "5"]
  expect tab.texts(css(".inquest"))
    == ["All cards are turned over. Bramble and you lied. A candle goes out, leaving 2."]
}

test "the stakes say who owes the forfeit, and the receipts show it paid" {
  (accused, due, receipts) = each(
    (
      Mouse.bramble,
      "Bramble must then pay you",
      ["raided 3, paid 2, forfeited 2", "raided 2, won a forfeit of 2", "took the purse"],
    ),
    (
      Mouse.sloe,
      "you must then pay Sloe",
      ["raided 3, paid 2", "raided 2, forfeited 2", "took the purse, won a forfeit of 2"],
    ),
  )

  offers = [offer(:sloe, 2), offer(:bramble, 1), :call(accused), offer(:sloe, 2), :pass]
  tab = open_game(belling_seed, said(bramble_boasts, offers, [:sloe; 5]))
  expect tab.texts(css(".stakes"))[2..]
    == ["Either way, {due} a forfeit of 2, or what's left if that's less."]
  proceed(tab)
  shown = tab.texts(css(".accounts small"))
  expect shown[0] == receipts[0] and shown[2] == receipts[1] and shown[4] == receipts[2]
}

test "the stakes promise or rule out nerve only by what the player knows" {
  (runner, claimed, opening, extra) = each(
    (Mouse.nettle, 6, Statement.pass, " (plus 2 for nerve, if it boasted)"),
    (Mouse.nettle, 4, Statement.pass, " (plus 2 for nerve, if it boasted)"),
    (Mouse.nettle, 2, Statement.pass, ""),
    (Mouse.nettle, 6, Statement.call(:nettle), ""),
    (Mouse.you, 5, Statement.call(:nettle), " (plus 2 for nerve)"),
    (Mouse.you, 5, Statement.call(:you), ""),
    (Mouse.you, 4, Statement.pass, ""),
  )

  tab = open_game(belling_seed, said([claimed; 5], [opening] + no_pledges[1..], [runner; 5]))
  expect tab.has_text(css(".panel"), "a purse of 0{extra}, any backers")
}

test "the receipts give just what a poor loser could pay" {
  (runner, yours, nettles) = each(
    (Mouse.sloe, "went hungry, forfeited 1", "went hungry, won a forfeit of 1"),
    (Mouse.you, "mauled, had nothing to forfeit", "went hungry, won an empty forfeit"),
  )

  tab = open_story(poor_player().night(runner, pledges: you_call(:nettle)))
  shown = tab.texts(css(".accounts small"))
  expect shown[2] == yours and shown[3] == nettles
}

test "a receipt names the shout, and counts it in the night's change" {
  (seed, receipt, gains) = each(
    (belling_seed, "raided 2, spent 1 on a shout", "+2 +2 +1 +2 0"),
    (waking_seed, "went hungry, spent 1 on a shout", "−1 −1 −2 −1 −3"),
  )

  offers = [offer(:nettle, 1), :pass, :pass, :pass, :pass]
  ballots = [Mouse.nettle, :nettle, :sloe, :sloe, :bramble]
  tab = open_game(seed, said(true_claims, offers, ballots, is_shouted: true))
  expect tab.is_visible("Sloe must go.") and tab.is_visible("Elected with 6 votes.")
  proceed(tab)
  expect tab.texts(css(".accounts small")).filter(text => text.contains("shout")) == [receipt]
  expect tab.texts(css(".accounts small"))[2] == receipt
  expect tab.texts(css(".accounts b")).join(" ") == gains
}

test "a backer's receipt names the raid, the pledge and the shout" {
  offers = [:pass, :pass, offer(:sloe, 2), :pass, :pass]
  tab = open_game(belling_seed, said(true_claims, offers, [:sloe; 5], is_shouted: true))
  proceed(tab)
  expect tab.texts(css(".accounts small"))[2] == "raided 3, paid 2, spent 1 on a shout"
  expect tab.texts(css(".accounts b")) == ["+2", "+2", "0", "+2", "+2"]
}

test "a mistaken caller who shouts forfeits from what the shout and the run have left" {
  // With both seeds the first run succeeds and the second fails.
  (seed, yours, nettles, receipt, gain) = each(
    (10, "1", "13", "raided 2, spent 1 on a shout, forfeited 2", "−1"),
    (poor_seed, "0", "8", "went hungry, spent 1 on a shout, had nothing to forfeit", "−2"),
  )

  story = poor_player(seed: seed).night(:sloe, pledges: you_call(:nettle), is_shouted: true)
  at_vote = story.game.council.larder
  expect at_vote.held(:you) == 1 and at_vote.held(:nettle) == 9

  tab = open_story(story)
  expect tab.texts(css(".held"))[2..4] == [yours, nettles]
  expect tab.texts(css(".accounts small"))[2] == receipt
    and tab.texts(css(".accounts b"))[2] == gain
}

test "a tied election says how it was settled" {
  tab = open_game(1, said([4, 4, 5, 4, 4], no_pledges, Mouse.all))
  expect tab.is_visible("They're sending you.")
  expect tab.is_visible("Tied on 2 votes, so the swifter claim goes.")
  level = open_game(1, said([4, 5, 5, 4, 4], no_pledges, Mouse.all))
  expect level.is_visible("Pip must go.")
  expect level.is_visible("Tied on 2 votes and on claims, so the earlier speaker goes.")
}

test "the best-fed mouse wins after seven nights, and can play again" {
  tab = open_story(Story(1).nights([:sloe, :bramble, :pip, :nettle, :pip, :bramble, :pip]).rest())
  expect tab.is_visible("You win!") and tab.texts(css(".leading h2")) == ["You"]
  expect tab.texts(css(".accounts .name")) == ["You", "Nettle", "Sloe", "Bramble", "Pip"]
  expect tab.texts(css(".accounts b")) == ["20", "18", "18", "16", "14"]
  expect tab.texts(css(".accounts small"))
    == ["never left home", "1 run", "1 run", "2 runs", "3 runs"]
  wait(2s)
  tab.click("Play again")
  expect tab.texts(css(".held")) == ["6"; 5]
}

test "equally fed mice share the win" {
  tab = open_story(
    Story(1).nights([:bramble, :bramble, :pip, :nettle, :pip, :bramble, :pip]).rest()
  )
  expect tab.is_visible("You and Sloe share the win.")

  // Pip was ahead of Bramble until the last run.
  expect tab.texts(css(".accounts .name")) == ["You", "Sloe", "Nettle", "Bramble", "Pip"]
}

test "the third failure ends the game, and a double click doesn't skip the ending" {
  tab = open_story(Story(4).nights([:pip, :pip, :bramble]))
  expect tab.has_text(css(".inquest"), "The last candle goes out.")
  wait(3s)
  tab.double_click("See how it ends")
  expect tab.is_visible("The cat wins.")
}
