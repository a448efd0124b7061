// On the first night of seed 4, the speeds are 3, 4, 6, 4 and 3, and only the player gets to the
// cat.
import test_tabs { BrowserTab, css }
import ./council { Statement }
import ./game { Move }
import ./helpers { no_pledges, offer }
import ./playing { open_game, open_story, proceed }
import ./save { Save }
import ./stories { Story, belling_seed, bramble_boasts, said, true_claims, waking_seed }

with test_tabs

test "after a success only the runner's cards are shown, and only its lie is remembered" {
  tab = open_game(4, said([5, 4, 2, 4, 3], no_pledges, [:you; 5]))
  expect tab.count(css(".seat .cards")) == 0 and tab.count(css(".mouse-you.mood-away")) == 1
  proceed(tab)
  expect tab.attribute(css(".seat .cards"), "aria-label") == "Cards 3 and 3"
  expect tab.texts(css(".speech")) == ["I can explain."]
  proceed(tab)
  expect tab.texts(css(".repute")) == ["Untested", "Untested", "Shirker", "Untested", "Untested"]
  expect tab.attribute(css(".mouse-you .repute"), "data-tip") == "Night 1: claimed 2, had 6."
  expect tab.count(css(".seat .cards")) == 0
}

test "after a failure everyone's cards are shown and judged" {
  tab = open_game(4, said([5, 4, 2, 4, 3], no_pledges, [:pip; 5]))
  proceed(tab)
  expect tab.attribute(css(".seat.mouse-nettle .cards"), "aria-label") == "Cards 1 and 3"
  expect tab.texts(css(".stamp")) == ["Lied", "True", "Lied", "True", "True"]
  expect tab.texts(css(".repute")) == ["Boaster", "Honest", "Shirker", "Honest", "Honest"]
}

test "a call shows the accused's cards and marks its plate at once, and moves no cheese" {
  (accused, cards, stamp, repute) = each(
    (Mouse.bramble, "Cards 3 and 1", "Lied", "Boaster"),
    (Mouse.sloe, "Cards 2 and 3", "True", "Honest"),
  )

  pledges = [offer(:sloe, 2), offer(:bramble, 1), :call(accused)]
  tab = open_game(belling_seed, said(bramble_boasts, pledges))
  expect tab.attribute(css(".seat.mouse-{accused.name} .cards"), "aria-label") == cards
  expect tab.texts(css(".stamp")) == [stamp]
  expect tab.texts(css(".mouse-{accused.name} .repute")) == [repute]
  expect tab.texts(css(".repute")).count(word => word == "Untested") == 4
  expect tab.texts(css(".held")) == ["6"; 5] and tab.texts(css(".pledge")) == ["P1", "B2"]
}

test "called cards stay up all night, and count once though the run shows them again" {
  (accused, record) = each(
    (Mouse.bramble, "Night 1: claimed 6, had 4."),
    (Mouse.nettle, "Cards shown on 1 night, and no lie found."),
  )

  elected = said(bramble_boasts, [:pass, :pass, :call(accused), :pass, :pass], [accused; 5])
  moves: List<Move> = elected + [:roll; 4] + [:rest]
  made = each(12, 16, 19, 20)
  tab = open_game(each(belling_seed, waking_seed), moves[..made])
  expect tab.count(css(".seat.mouse-{accused.name} .cards"))
    == if made < moves.size { 1 } else { 0 }
  expect tab.attribute(css(".mouse-{accused.name} .repute"), "data-tip") == record
}

test "a shout's token stands out from the plain ballots, and is labeled as 4 votes" {
  tab = open_game(
    belling_seed,
    said(true_claims, no_pledges, [:sloe, :pip, :sloe], is_shouted: true),
  )
  expect tab.texts(css(".seat.mouse-sloe .ballot")) == ["B", "4"]
  expect tab.texts(css(".shouted")) == ["4"]
  expect tab.attribute(css(".shouted"), "aria-label") == "4 votes from you, shouted"
  expect tab.attribute(css(".ballot.mouse-bramble"), "aria-label") == "2 votes from Bramble"
  expect tab.texts(css(".votes")) == ["0", "2", "0", "0", "6"]
  expect tab.texts(css(".commentary")) == ["You: “Hear me, all of you! Send Sloe!”"]
}

test "sweat is drawn on the mice who are nervous" {
  moves = said([6; 5])
  (tab, played) = (open_game(4, moves), Save { seed: 4, moves }.replay())
  sweating = Mouse.all.filter(mouse => tab.count(css(".seat.mouse-{mouse.name} .sweat")) == 1)
  expect sweating == Mouse.all.filter(mouse => played.is_sweating(mouse))
  expect not sweating.is_empty() and not sweating.has(:you)
}

fn miser_marks(tab: BrowserTab) -> List<Text> {
  Mouse.all.map(mouse => tab.texts(css(".seat.mouse-{mouse.name} .miser")).join(""))
}

test "a plate marks a miser from its second stingy dawn, though it pledged to a loser" {
  first = said([4, 4, 5, 2, 5], [offer(:sloe, 1), :pass, offer(:pip, 1), :pass, :pass], [:sloe; 5])

  // Pip speaks first on the second night.
  second = said([4; 5], [offer(:sloe, 1), offer(:pip, 1), :pass, :pass, :pass], [:sloe; 5])
  tab = open_game(1, first + [:roll; 5] + [:rest] + second)
  expect miser_marks(tab) == [""; 5]
  proceed(tab)
  expect miser_marks(tab) == ["", "", "Miser ×2", "Miser ×2", ""]
  expect tab.texts(css(".mouse-you .marks p")) == ["Untested", "Miser ×2"]
  expect tab.attribute(css(".mouse-you .miser"), "data-tip")
    == "Hasn't run or backed the runner for 2 nights."
}

test "the mark stays until the dawn after the mouse helps, even if that run fails" {
  (pledge, runner, mark) = each(
    (Statement.pass, Mouse.you, ""),
    (offer(:sloe, 1), Mouse.sloe, ""),
    (offer(:pip, 12), Mouse.sloe, "Miser ×4"),
  )

  (seed, news) = each((1, "The cat is belled!"), (15, "The cat wakes!"))

  // Nettle speaks first, and her pledge keeps even the player's 12 from electing Pip.
  fourth = said([4; 5], [offer(:sloe, 5), :pass, :pass, :pass, pledge], [runner; 5])
  tab = open_story(Story(seed).nights([:sloe, :bramble, :pip]).rest().then(fourth))
  expect tab.texts(css(".mouse-you .held")) == ["12"] and miser_marks(tab)[2] == "Miser ×3"
  proceed(tab)
  expect tab.is_visible(news) and miser_marks(tab)[2] == mark
}

test "a miser's mark fits its plate on a phone and up, and keeps the plates' rows level" {
  set_time_limit(120s)

  tab = open_story(Story(1).nights([:you, :you, :pip, :pip]).rest())
  expect tab.texts(css(".mouse-you .marks p")) == ["Two-faced", "Miser ×2"]
  for width in [340, 390, 701, 768, 991, 1024, 1280] {
    tab.resize(width, 700)
    expect tab.is_visible(css(".mouse-you .miser"))
    expect not tab.overflows_horizontally(css("html"))
    expect not tab.overflows_horizontally(css(".mouse-you .plate"))
    expect tab.bounding_box(css(".mouse-you .claimed")).y
      == tab.bounding_box(css(".mouse-pip .claimed")).y
  }
}
