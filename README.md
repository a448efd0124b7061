# Who Bells the Cat

This is a game of bluffing for you and four rival mice, played in a browser. On each of seven nights the mice elect one of them to bell the cat, and each would prefer that someone else went. You lie about your speed, buy votes with cheese, and try to end the week best fed. If three runs fail, the colony falls and nobody wins.

## Starting it

The page is HTML and SVG, written in Stet. You need Stet and Node 22.15 or later. Run this, open http://127.0.0.1:8080, and press "Take your seat".

    stet run --watch

## A first night

Each game is dealt at random. To get the deal that's shown here, run this line in the browser's console, with the game open in just one tab. It replaces any game that you've saved.

    localStorage["stet-account/:unsent/who-bells-the-cat"] = '{"seed":64,"moves":[]}'; location.reload()

1. Bramble claims a speed of 6, and Pip claims 3. Yours is 4, but you'd rather stay home, so choose 2 and press "Claim speed 2".
2. The page adds up the claims: "Speeds total 20, and the claims total 20, or 22 with the speeds you know. Someone else is boasting." You could call a bluff now, but press "Pledge nothing".
3. Choose Sloe, and press "Vote for Sloe". The others send Bramble, with 13 votes: 8 from four ballots, and 5 from the cheese in his purse.
4. Press "Hand Bramble the bell". His dice make 6 steps, and he needs 5, so the cat is belled. His cards turn over, and the dawn says "Bramble claimed 6, but had 4. A lie!"

Everyone began with 6 cheese. From Bramble to Sloe, the mice now hold 13, 8, 8, 7 and 7. Bramble took his purse and 2 for his nerve, but he's marked as a Boaster. Nobody saw your cards, so you're still Untested.

## The rules

### A night

Each mouse is dealt two secret cards, which add up to a speed from 2 to 6. The five speeds always total 20. The mice take turns, starting one seat further along each night.

1. **Claim** any speed. Any difference from your true speed is a lie. The page adds up the claims, allowing for the speeds that you know, and liars tend to sweat.
2. **Pledge** to one other mouse's purse, up to all that you hold, or pledge nothing. Each piece buys that mouse a vote. You may call a bluff instead.
3. **Vote** for anyone, including yourself. A ballot is worth 2 votes, unless you shout it. A tie goes to the swifter claim, and then to whoever spoke first.
4. **Run.** The winner rolls a die for each point of its true speed, and needs 5 to 7 steps to reach the cat.

**If the cat is belled,** the runner shows its cards and takes its purse. If it claimed more than its speed and wasn't the one called, it also takes 2 from the pantry for its nerve, though its lie is remembered. Each mouse who pledged to it pays in full, and raids the pantry for 3, whatever it pledged. The others raid 2, and their pledges are returned.

**If the cat wakes,** every pledge is returned and everyone shows their cards. The runner loses 3 cheese, the others lose 1, and one of three candles goes out.

There's no debt, so a mouse who can't meet a loss or a forfeit pays what it has, and owes nothing more. Nobody wins if the last candle goes out. Otherwise the mouse with the most cheese after seven nights wins, and mice who are level share the win.

### Calls, shouts and misers

**A call** accuses another mouse of lying. It takes the place of a pledge, and counts as a pass for votes and misers. The caller must hold at least 2 cheese, and there's at most one call a night. The accused's cards turn face up for the night, and its lie or truth goes on its record at once, and counts only once. Pledges stand, the accused still takes its turns and can be sent, and ties go by the claims as made.

A liar pays its caller a forfeit of 2, and a mistaken caller pays the accused 2. That's paid at dawn, even on the last night, however the run ends, and after every other gain and loss.

**A shout** makes your ballot worth 4 votes, for any candidate. It costs 1 cheese that you haven't pledged. You pay as you vote, to nobody, and never get it back, and your receipt at dawn counts it. A shout doesn't make you a backer or count as helping.

**A miser** is a mouse who has gone two nights in a row without helping. A mouse helps only by being sent, or by pledging any amount to the mouse who is, however the run ends. Having nothing to pledge is no excuse. From the second stingy dawn, its plate counts the nights, as in "Miser ×2", until the dawn after it helps.

### The rivals

Rivals discount what a known liar says. They like to send liars, misers and the rich, and to pay them little, but a voter names its candidate as a miser only if that mouse passed tonight too. When they vote, they count the larger raid for a mouse that they've backed, their own nerve, and any shout that they've heard. They never shout themselves.

They call you or each other when their own cards, the claims and the records make a lie likely enough, and they don't notice sweat. After a call, they go by the speed that was shown. A rival who has been caught lies less often, but never stops.

With one candle left, no rival votes for or pledges to a mouse whose face-up cards give it under a 25% chance. That's a speed of 2, or of 3 when the cat is 7 steps away. The rival chooses among the other mice as usual, even if that mouse is itself or its ballot is then wasted. Earlier pledges stand, you may still back anyone, and such a mouse goes if it's elected.

## The page

The ledger lists past claims, calls and forfeits, and shows every card once the game is over.

### Saving

The game is saved in your browser after each move, and reloading doesn't change a deal or a roll. All your tabs share that one game, and a tab that's out of date joins it instead of replacing it, however long it was stalled or suspended. An earlier version's game opens at the same turn, with its cheese and counts worked out by today's rules. A save with a move that breaks the rules goes on from just before that move.

A save can't be read if it's cut short, has no seed, or has a speed outside 2 to 6. Whenever the page finds one that it can't read, it says so and suggests reloading, since a newer version may have saved it. No older game takes its place. A new one replaces it only once you confirm, and not if it has changed since you were asked.

### Two buttons that wait

So that hurrying can't skip the news, the button that ends a dawn and "Play again" are dimmed, and do nothing, until the receipts or the standings have been in full sight for one second. They aren't in sight while they fade in, or while they're scrolled away, behind a dialog or in a hidden tab. A click, tap or key that began sooner is forgotten. Once a button is available, looking away doesn't dim it again.

"Play again" waits at every ending, even one that a reload or another tab brings up, and its second must have no press in it. That second starts afresh when an early press is let go, though a right click isn't a press. After it, one press begins a new game, with no question asked. "See who lied" and the top bar's "New game" work at once.

## Limits

- Stet's pages are experimental, and this one has only been tried in Chromium.
- Rivals don't foresee ties, so a ballot may go to a mouse who can at best draw level and lose. Nor do they foresee a shout: those who vote before you count your ballot as 2.
- Earlier versions don't guard the save as this one does. After a rollback, or in a tab that hasn't been reloaded, one may undo your play as it wakes. One from before calls or shouts can't read a save that has one, and replaces it without asking.
- Two tabs that save within the same few milliseconds can clash, and then only one's save is kept. A tab that's stopped in the act of saving finishes that write as it wakes, and then puts the latest game back, so the other tabs may flicker.
- The dawn's button judges a press by when the page hears of it, so a very busy page may take an early one.
- The save holds the game's seed, so a player who reads it could work out the cards.

## What is proved

These hold in every state of the game. The claims are in the code that's named beside them.

| Rule | Claims |
|-|-|
| Nobody pledges more than they hold, or falls into debt. A pledge stands until the run ends. It's paid in full if its candidate is sent and bells the cat, and otherwise it's returned. | `Larder`, `Game.play` |
| The purse, the raids, the reward for nerve and the forfeit are paid just as the rules above say. A failure costs every mouse who has any cheese, though winning a forfeit may make up for it. | `Larder.after_success`, `after_failure` and `after_forfeit`, `Report.larder_after_run` and `larder_after` |
| Cheese moves only when a run ends, or when you pay for a shout. | `Game.play` |
| It's always someone's turn until the last ballot is in, and every mouse claims and votes before anyone is sent. | `Council`, `Council.speaker`, `Game` |
| A claim, pledge, call, ballot or shout is accepted just when the rules above allow it. It's recorded as it was said, and changes no other. A refused move changes nothing. | `Council.hear`, `Game.play` |
| A shout takes exactly 1 of your cheese and adds exactly 2 votes. That cheese goes to nobody, and is never given back. If you'd have ended the night with nothing anyway, it leaves you no poorer, and a mouse who wins a forfeit from you may get 1 less. | `shouts_buy_two_votes`, `shouts_feed_nobody` |
| Votes are counted and ties are broken as the rules above say. Each election has exactly one winner, and nobody is sent without a ballot or a pledge. | `Council.votes`, `Council.leader`, `Larder.purse` |
| The five speeds total 20. The cards stay as dealt all night, and no move changes a deal or what a die will show. | `game.deal`, `Game.play`, `Save.replay` |
| Each night has one run, by the elected mouse, with as many dice as its true speed. | `Game`, `Game.runner` |
| A call reveals the accused's real cards, a success the runner's, and a failure everyone's. No others are revealed to the mice, and a past night's record never changes. | `Council.hear`, `Report.new`, `councils_keep_secrets`, `reports_keep_secrets`, `Game.play` |
| The game ends after the third failure or the seventh run, and no sooner. The best-fed mice win only if the colony has lasted. | `Game`, `Game.winners`, `Larder.best_fed` |
| No rival's choice depends on anyone else's hidden cards. Its claim also depends on a random number, which is drawn apart from the cards and the dice. | `rivals_never_peek`, `Game.whim`, `luck_is_never_shared` |
| A rival always has something allowed to say on its turn. On the last candle, it never backs a face-up 2, or a face-up 3 when the cat is 7 steps away. | `next_statement` |
| A mouse's record has every exposed lie and no other, and counts its stingy nights since it last helped. What a call shows is there at once, and only once. Rivals are given that record. | `Reputation.new`, `Game.reputation`, `next_statement` |
| A saved game is replayed in order, and stops only at its end or at a move that breaks the rules. | `Save.replay` |
| A move is saved just when it's allowed and the tab finds the save as it was when the move was chosen. A new game replaces only the one that you gave up, just as the tab had seen it. | `Save.add`, `Save.begin`, `Save.if_of_game` |
| The page takes its step for replacing an unreadable save only after you've answered yes in a dialog. | app.stet |

The proofs don't rule out a crash or a hang. They say which random numbers are used, but it's up to Stet's generator to make those fair and unrelated. They don't show that a saved game is never lost, since they cover only the save that a tab reads from the browser.

## What is only tested

- **The numbers.** Tests check the deck, the dice's faces and fairness, the starting cheese, the size of the losses, the distances and the odds.
- **The rivals' judgment.** Tests check that they doubt, resent, call, lie and vote as described above, that what they say against a mouse is true, and that the speeds which they won't back are just those under 25%. On later nights, they play the same after a losing pledge as after a pass.
- **The page.** Tests check all that it shows, including that hidden cards stay hidden, that the receipts add up, and that a choice is plainly marked in high-contrast mode. They also check that it passes the right choices and saves to the rules, times the rivals' turns and the two waiting buttons, and plays whole games to their end. Of the sounds, only the choice between the bell and the yowl is tested.
- **Saving.** Tests check that a tab is up to date before it saves, that it notices an unreadable save, that no other step replaces one, and that earlier versions' saves still open. Scripts kill Chromium, and stall or suspend its windows. Catching up rests on the order in which Chromium delivers its messages, which no standard promises.
- **The balance.** Sixteen simulated players, none of whom shouts, play 2,000 games each. Against every one, the colony sometimes falls and each rival sometimes wins.
  - An honest player who never calls, and gives a vote and 1 cheese to the rival who looks swiftest, wins 31%. That falls to 15% if the cheese goes to the slowest, and to 14% with no pledge. Rivals make about 2.2 calls a game against that player, and nine in ten are right.
  - The 31% becomes 57% by calling when both the sweat and the total point to a mouse, 15% by always calling Bramble, and 10% by calling at random. It becomes 38% by boasting by 1 on odds of at least 75% until caught, and 2% by always claiming 6.
  - Among players who never pledge, or who pledge as a rival would, boasting on good odds does about as well as the truth. Both beat always boasting, and always shirking hardly ever wins.

## The code

    stet test           # runs the tests, some of them in Chromium
    stet test --scripts # also runs the scripts in test/, which need Python 3.10
    stet prove          # proves the claims
    stet release        # writes the site to site/dist

The page is all in site/src, where a file's tests and styles are beside it.

| Part | Files |
|-|-|
| The rules | mice, cards, honesty, dice, nights, larder, council, report, game, save |
| The rivals | reputation, outlook, rivals |
| Words and notes | talk, wording, cues |
| State | session, save_slot, tabs, pacing, sound |
| The scene | kitchen, room, cat, burrow, plate, portrait, pieces |
| The waiting buttons | dawn_button, again_button, press_gate, sight |
| The rest of the page | app, top_bar, panel, meeting_prompts, run_prompts, choice, podium, leaflets, rulebook, ledger |
| Tests that span several files | sample_games, whole_games, balance, old_saves |
| What the tests share | stories, players, helpers, playing, screens, pressing |

To play a game in a test, start at the top of stories.tests.

The page uses Stet's look, icons, dialogs, tooltips and data table. It leaves out toasts, since the mice announce everything themselves, and tabs, since a night's steps come in a fixed order.
