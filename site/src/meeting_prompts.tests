// On the first night of seed 1, the speeds are 4, 4, 5, 2 and 5, from left to right.
import test_tabs { css, wait }
import ./helpers { no_pledges, offer }
import ./playing { choose, open_game, open_story, proceed, save_elsewhere }
import ./mice { Mouse }
import ./save { Save }
import ./stories { Story, belling_seed, bramble_boasts, poor_player, said, true_claims, you_call }

with test_tabs

test "the player sees their own cards and odds, and makes a claim" {
  tab = open_game(1, said([6, 2]))
  expect tab.attribute(css(".cards"), "aria-label") == "Cards 2 and 3"
  expect tab.has_text(css(".hand"), "Your secret speed is 5.")
  expect tab.has_text(css(".hand"), "With 5 dice, you'd reach the cat 92% of the time.")
  expect tab.texts(css(".speeds small")) == ["shirk", "shirk", "shirk", "truth", "boast"]
  expect tab.is_disabled("Choose a speed")
  choose(tab, "Speed 6")
  choose(tab, "Speed 3")
  tab.click("Claim speed 3")
  expect tab.texts(css(".claimed")) == ["6", "2", "3", "–", "–"]
  expect tab.is_visible("Nettle has the floor…")
}

test "the advice on a claim gives what nerve and a call would be worth" {
  tab = open_game(1, said([6, 2]))
  for (speed, words) in [
    (6, "2 more for nerve if you bell the cat"),
    (6, "If you're called, you pay 2 and get nothing for nerve."),
    (5, "Anyone who calls it pays you 2."),
    (4, "you pay 2 if you're called"),
  ] {
    choose(tab, "Speed {speed}")
    expect tab.has_text(css(".advice"), words)
  }
}

test "the claims are added up and compared with the deck" {
  (last, verdict) = each(
    (3, "19. Someone is shirking."),
    (4, "20. Any lies cancel out."),
    (5, "21. Someone is boasting."),
  )
  tab = open_game(1, said([6, 2, 5, 3, last], [:pass, :pass]))
  expect tab.texts(css(".check")) == ["Speeds total 20, and the claims total {verdict}"]
}

test "the total allows for the player's own lie, and for one that's been called" {
  (claims, opening, total, verdict) = each(
    ([4, 3, 5, 4, 5], Statement.pass, "21, or 20", "Any other lies cancel out."),
    ([4, 3, 5, 4, 4], Statement.pass, "20, or 19", "Someone else is shirking."),
    ([4, 3, 4, 4, 2], Statement.call(:sloe), "17, or 20", "Any other lies cancel out."),
    ([6, 3, 5, 4, 2], Statement.call(:sloe), "20, or 22", "Someone else is boasting."),
    ([4, 3, 6, 4, 5], Statement.call(:you), "22, or 20", "Any other lies cancel out."),
  )

  tab = open_game(belling_seed, said(claims.map(speed => Speed(speed)), [opening, :pass]))
  expect tab.texts(css(".check"))
    == ["Speeds total 20, and the claims total {total} with the speeds you know. {verdict}"]
}

test "the player's row and the accused's give their true odds" {
  pledges = [Statement.pass, :pass, :call(:bramble), :pass, :pass]
  tab = open_game(belling_seed, said([6, 2, 5, 4, 5], pledges, [:sloe; 2]))
  expect tab.texts(css(".odds"))
    == ["78% with 4 dice", "14% if honest", "78% with 4 dice", "78% if honest", "92% if honest"]
}

test "a pledge buys votes, and can't be more than the player holds" {
  tab = open_game(1, said([6, 2, 3, 5, 4], [offer(:sloe, 2), offer(:you, 1)]))
  expect tab.texts(css(".candidate .name")) == ["Bramble", "Pip", "Nettle", "Sloe"]
  expect tab.texts(css(".odds")) == [97, 14, 92, 78].map(odds => "{odds}% if honest")
  expect tab.is_disabled("Less cheese") and tab.is_disabled("Choose a candidate")
  for _ in 0..5 { tab.click("More cheese") }
  expect tab.is_disabled("More cheese")
  tab.click("Less cheese")
  choose(tab, "Sloe")
  tab.click("Pledge 5 to Sloe")
  expect tab.texts(css(".purse")) == ["0", "0", "1", "0", "7"]
  expect tab.texts(css(".votes")) == ["0", "0", "1", "0", "7"]
  expect tab.texts(css(".seat.mouse-sloe .pledge")) == ["B2", "Y5"]
  expect tab.texts(css(".held")) == ["6"; 5]
}

test "the pledge prompt says what backing the runner earns" {
  tab = open_game(1, said([4; 5], [:pass, :pass]))
  expect tab.has_text(
    css(".prompt > .aside"),
    "you raid 3, not 2. Unless one of you is sent, you count as stingy.",
  )
}

test "a half-made pledge is dropped by pledging nothing, and doesn't become a ballot" {
  tab = open_game(1, said([6, 2, 3, 5, 4], [:pass, :pass]))
  choose(tab, "Pip")
  tab.click("Pledge nothing")
  expect tab.texts(css(".purse")) == ["0"; 5]
  wait(10s)
  expect tab.is_visible("Who bells the cat?") and tab.is_disabled("Choose a candidate")
}

test "a tab that catches up a night later doesn't offer to pledge cheese that's been spent" {
  tab = open_game(1, said([4; 5], [:pass, :pass]))
  for _ in 0..5 { tab.click("More cheese") }
  spent = said([4; 5], [:pass, :pass, offer(:nettle, 6), :pass, :pass], [:nettle; 5])
  moves = spent + [:roll, :roll, :rest] + said([4; 5], [:pass])
  save_elsewhere(tab, Save { seed: 1, moves })
  choose(tab, "Sloe")
  expect tab.texts(css(".mouse-you .held")) == ["3"]
  expect tab.texts(css(".panel .primary")) == ["Pledge 1 to Sloe"]
}

test "a player with no cheese can only pledge nothing" {
  spent = said([4; 5], [:pass, :pass, offer(:nettle, 6), :pass, :pass], [:nettle; 5])
  mauled = said([4; 5], no_pledges, [:you; 5])
  tab = open_game(1, spent + [:roll, :roll, :rest] + mauled + [:roll, :roll, :rest] + said([4; 5]))
  expect tab.texts(css(".held")) == ["7", "7", "0", "13", "7"]
  expect tab.texts(css(".panel button")) == ["Pledge nothing"]
  expect tab.texts(css(".call")) == ["You need 2 cheese to call a bluff."]
  proceed(tab)
  expect tab.is_visible("Who bells the cat?")
}

test "the player chooses a mouse and then calls its bluff, and a reload keeps the call" {
  tab = open_game(belling_seed, said(bramble_boasts, [offer(:sloe, 2), offer(:bramble, 1)]))
  expect tab.is_disabled("Call a bluff") and tab.is_visible("Win 2 if it's a lie, or pay 2 if not.")
  choose(tab, "Sloe")
  choose(tab, "Bramble")
  expect tab.count(css(".seat .cards")) == 0
  tab.click("Call Bramble's bluff")
  expect tab.texts(css(".mouse-bramble .stamp")) == ["Lied"]
  expect tab.texts(css(".purse")) == ["1", "0", "0", "0", "2"]
  before = tab.screen()
  tab.reload()
  expect tab.screen() == before
}

test "a player who has been called can't call, but may pledge all that they hold" {
  tab = open_game(belling_seed, said([4, 3, 5, 4, 5], [:pass, :call(:you)]))
  expect tab.texts(css(".mouse-you .stamp")) == ["Lied"]
  expect tab.texts(css(".hand strong")) == ["All can see that your speed is 4."]
  expect tab.texts(css(".call")) == ["Pip has made tonight's only call."]
  for _ in 0..5 { tab.click("More cheese") }
  choose(tab, "Sloe")
  tab.click("Pledge 6 to Sloe")
  expect tab.texts(css(".mouse-sloe .purse")) == ["6"]
}

test "a player who holds 2 is offered the call, and one who holds 1 is told why not" {
  (dawn, held, words) = each(
    (poor_player(), "2", "Call a bluff"),
    (poor_player().night(:sloe), "1", "You need 2 cheese to call a bluff."),
  )

  var story = dawn.rest().then(said([4; 5]))
  while story.game.council.speaker() != :you { story.play(:say(:pass)) }
  tab = open_story(story)
  expect tab.texts(css(".mouse-you .held")) == [held] and tab.has_text(css(".call"), words)
}

test "a ballot adds two votes, and can change who leads" {
  tab = open_game(1, said([4; 5], [offer(:sloe, 1), :pass, :pass, :pass, :pass], [:sloe, :you]))
  expect tab.texts(css(".tally")) == ["0 votes", "0 votes", "2 votes", "0 votes", "3 votes"]
  expect tab.texts(css(".leading h2")) == ["Sloe"]
  choose(tab, "You")
  tab.click("Volunteer")
  expect tab.texts(css(".votes")) == ["0", "0", "4", "0", "3"]
  expect tab.texts(css(".leading h2")) == ["You"]
  expect tab.texts(css(".leading .ballot")) == ["P", "Y"]
}

const shout_switch = "Shout: 4 votes for 1 cheese"

test "the prompt offers a shout at its price, and the button says which ballot it casts" {
  (candidate, plain, loud) = each(
    (Mouse.sloe, "Vote for Sloe", "Shout for Sloe"),
    (Mouse.you, "Volunteer", "Volunteer with a shout"),
  )

  tab = open_game(1, said([4; 5], no_pledges, [:pip; 2]))
  choose(tab, candidate.title)
  expect not tab.is_checked(shout_switch) and tab.texts(css(".panel .primary")) == [plain]
  expect tab.has_text(css(".prompt > .aside"), "Your ballot adds 2 votes.")
  tab.click(shout_switch)
  expect tab.has_text(css(".prompt > .aside"), "Your ballot adds 4 votes.")
  expect tab.texts(css(".held")) == ["6"; 5]
  tab.click(loud)
  expect tab.texts(css(".held")) == ["6", "6", "5", "6", "6"]
  expect tab.texts(css(".mouse-{candidate.name} .votes")) == ["4"]
}

test "a reload keeps a shout, the next night's starts off, and trying the switch costs nothing" {
  set_time_limit(120s)

  pledges = [offer(:nettle, 1), :pass, :pass, :pass, :pass]
  tab = open_game(belling_seed, said(true_claims, pledges, [:nettle; 2]))
  tab.click(shout_switch)
  choose(tab, "Sloe")
  tab.click("Shout for Sloe")
  if each(true, false) { tab.reload() }
  expect tab.texts(css(".mouse-you .held")) == ["5"]
  expect tab.attribute(css(".seat.mouse-sloe .ballot"), "aria-label") == "4 votes from you, shouted"

  wait(5s)
  proceed(tab)
  proceed(tab)
  choose(tab, "Speed 4")
  proceed(tab)
  tab.click("Pledge nothing")
  wait(10s)
  expect tab.is_visible("Night 2 of 7") and not tab.is_checked(shout_switch)
  tab.click(shout_switch)
  tab.click(shout_switch)
  choose(tab, "Sloe")
  tab.click("Vote for Sloe")
  expect tab.texts(css(".mouse-you .held")) == ["7"]
  expect tab.attribute(css(".ballot.mouse-you"), "aria-label") == "2 votes from you"
}

test "a player whose last cheese has gone is told why they can't shout, and still votes" {
  dawn = poor_player().night(:sloe, pledges: you_call(:nettle), is_shouted: true)
  tab = open_story(dawn.rest().then(said([4; 5], no_pledges, [:pip; 4])))
  expect tab.texts(css(".shout")) == ["A shout costs 1 cheese, and you have none."]
  choose(tab, "Sloe")
  tab.click("Vote for Sloe")
  expect tab.texts(css(".votes")) == ["0", "8", "0", "0", "2"]
}

test "a player who has pledged 5 of 6 is offered the shout, and one who pledged all is told why not" {
  (amount, words) =
    each((5, shout_switch), (6, "A shout costs 1 cheese, and all of yours is pledged."))
  tab = open_game(1, said([4; 5], [:pass, :pass, offer(:pip, amount), :pass, :pass], [:pip; 2]))
  expect tab.texts(css(".shout")) == [words]
  choose(tab, "Sloe")
  tab.click("Vote for Sloe")
  expect tab.texts(css(".mouse-sloe .votes")) == ["2"] and tab.texts(css(".held")) == ["6"; 5]
}

test "the odds fall on the third night, when the cat is six steps away" {
  tab = open_story(Story(1).nights([:pip, :bramble]).rest().then(said([6, 2, 3, 4, 5])))
  expect tab.has_text(css(".hand"), "With 6 dice, you'd reach the cat 93% of the time.")
  expect tab.texts(css(".odds")) == [60, 82, 3, 28].map(odds => "{odds}% if honest")
}
