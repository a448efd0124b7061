# Who Bells the Cat

A bluffing election for you and four rival mice. The cat has to be belled on each of seven nights, and everyone would prefer that someone else went. If the colony survives, the best-fed mouse wins.

    stet run --watch    # serves it at http://127.0.0.1:8080
    stet test           # runs the tests, some of them in Chromium
    stet prove          # proves the claims
    stet release        # writes the site to site/dist

It's a page of HTML and SVG, written in Stet. Stet's pages are experimental, and this one has only been tried in Chromium. The commands need Node 22.15 or later, and `stet test --scripts` needs Python 3.10 too.

## How to play

Each night you're dealt two secret cards, which add up to a speed from 2 to 6. The mice then take turns, starting one seat further along each night.

1. **Claim** any speed. The true speeds always total 20, so the claims may show that someone is lying. The page adds them up, allowing for the speeds that you know. Liars also tend to sweat.
2. **Pledge** cheese to one other mouse's purse, or pledge nothing. Each piece buys that mouse a vote. No mouse may pledge to itself. Or **call** a bluff instead, as below.
3. **Vote** for anyone, including yourself. A ballot is worth two votes, or four if you **shout** it, as below. A tie goes to the swifter claim, and then to whoever spoke first.
4. **Run.** The winner rolls a die for each point of its true speed, and needs 5 to 7 steps to reach the cat.

If the cat is belled, the runner shows its cards and takes its purse. If it claimed more than its speed and wasn't the one called, it also takes 2 from the pantry for its nerve, though its lie is remembered. Each mouse who pledged to it raids the pantry for 3, whatever the size of its pledge, and pays that pledge in full. The others raid 2 each, and every other pledge is returned.

If the cat wakes, every pledge is returned, the runner loses 3 cheese and the others 1, everyone shows their cards, and one of three candles goes out. There's no debt, so a mouse with no cheese loses only the shared candle. When the last candle goes out, nobody wins. Mice who finish level share the win.

At every dawn, the button that goes on is dimmed and does nothing until the receipts have been in full sight for one second. They aren't in sight while they fade in, or while they're scrolled away, behind a dialog or in a hidden tab. A press that began sooner is forgotten.

At every ending, even one that a reload or another tab brings up, "Play again" is dimmed and does nothing until the final standings have been in full sight, in that same sense, for one second with no press on it. An early click, tap or key is forgotten, and the second starts afresh once it's let go. After that, one press begins a new game, with no question asked. "See who lied" and the top bar's "New game" work at once.

On its turn to pledge, a mouse who holds at least 2 cheese may instead call another mouse's claim a bluff. There's at most one call a night, and for votes and misers it counts as a pass. The accused's cards turn face up for the rest of the night, and any difference from its claim is a lie. That lie or truth goes on its record at once, and counts only once. Pledges stand, the accused still takes its turns and can be sent, and ties still go by the claims as made.

A liar pays its caller a forfeit of 2, and a mistaken caller pays the accused 2. It's paid at dawn, however the run ends, after every other gain and loss. A mouse who then holds less pays what it has, and owes nothing more. The seventh night's forfeit counts toward the win.

You may shout your ballot, for any candidate, yourself included. It's then worth 4 votes and costs 1 cheese, which leaves your plate as the ballot is cast. That cheese goes to no mouse and into no purse, and you never get it back. It has to be a piece that you haven't pledged, since a pledge must be paid in full. A shout doesn't make you a backer or count as helping, and ties are settled as usual. Your receipt at dawn counts it in your change over the night. Rivals never shout, and those who vote after you see the 4 votes.

A mouse has helped on a night only if it was sent, or pledged to the mouse who was sent. The amount doesn't matter, nor whether the run succeeded. Helping sets its count of stingy nights to 0, and any other night adds 1, even if it had nothing to pledge. From the dawn when the count reaches 2, its plate marks it as a miser and gives the count, as in "Miser ×2", until the dawn after it helps. A rival who votes for such a mouse calls it a miser only if it passed tonight too.

Rivals discount what a known liar says. They like to send liars, misers and the rich, and to pay them little. They count the larger raid when they weigh a ballot for a mouse that they've backed, and their own nerve when they weigh going themselves. They call you or each other when their own cards, the claims and the records make a lie likely enough, and they don't notice sweat. After a call, they go by the speed that was shown. A rival who has been caught lying lies less often, but never stops.

With one candle left, no rival votes for or pledges to a mouse whose cards are face up and give it under a 25% chance. That's a speed of 2 on any night, or of 3 when the cat is 7 steps away. It holds when that mouse is the rival itself, and when any other ballot would be wasted. The rival chooses among the other mice as it usually would. Pledges made before the call stand, you may still back anyone, and such a mouse goes if it wins the election.

The ledger lists past claims, calls and forfeits, and shows every card once the game is over. The game is saved in your browser after each move, and reloading doesn't change a deal or a roll. All your tabs share that one game, and a tab that's out of date joins it instead of replacing it, however long it was stalled or suspended. A game that an earlier version saved opens at the same turn, with its cheese and counts worked out by today's rules.

If a save can't be read, whether as the page opens or later, the page says so and suggests reloading, since a newer version may have saved it. No older game takes its place, and a new one replaces it only once you confirm. If the save has changed since you were asked, it stays.

## Limits

- Rivals don't foresee ties, so a ballot may go to a mouse who can at best draw level and lose the tie. Nor do they foresee a shout: those who vote before you count your ballot as 2.
- Earlier versions don't guard the save as this one does. After a rollback, or in a tab that hasn't been reloaded, one may undo your play as it wakes. One from before calls or shouts can't read a save that has one, and replaces it without asking.
- Two tabs that save within the same few milliseconds can clash, and then only one's save is kept. A tab that's stopped in the very act of saving finishes that write as it wakes, and then puts the latest game back, so the other tabs may flicker.
- The save holds the game's seed. A player who reads it could work out the cards, and only cheats themselves.

## The rules that it keeps

These are proved, for every state of the game. Beside each rule is the code that has its claims.

| Cheese | Where |
|-|-|
| Nobody can pledge more than they hold, or fall into debt. | `Larder` |
| A pledge stands until the run ends. It's paid in full if its candidate is sent and bells the cat, and otherwise it's returned. | `Larder.after_success`, `Larder.after_failure`, `Game.play` |
| When the cat is belled, the runner gets its whole purse. Each of its backers raids 3, whatever it pledged, and the others raid 2. | `Larder.after_success` |
| The runner takes 2 more for nerve if it claimed more than its speed, wasn't called, and belled the cat. Otherwise it takes none. | `Report.larder_after_run`, `Larder.after_success` |
| A failure costs every mouse who has any cheese, though winning a forfeit may make up for it. | `Larder.after_failure` |
| After the run's gains and losses, a liar pays its caller 2, or a mistaken caller pays the accused 2. One who holds less pays what it has. Nobody else's cheese changes. | `Report.larder_after`, `Larder.after_forfeit`, `Game.play` |
| Cheese moves only when a run ends, or when you pay for a shout. | `Game.play` |

| The meeting | Where |
|-|-|
| It's always someone's turn until the last ballot is in. Every mouse claims and votes before anyone is sent. | `Council.speaker`, `Council`, `Game` |
| What a mouse says on its turn is recorded as it was said, and changes no other claim, pledge or ballot. A refused move changes nothing. | `Council.hear`, `Game.play` |
| On its turn in each round, a mouse may claim any speed, then pass or pledge from 1 to all that it holds to another mouse, and then vote for anyone. | `Council.hear` |
| A mouse may call another in place of pledging, but only if it holds at least 2 and nobody has called tonight. | `Council.hear`, `Council` |
| You may shout on your turn to vote, but only with a piece of cheese that you haven't pledged. Rivals never shout. | `Council.hear`, `Council`, `next_statement` |
| A shout takes exactly 1 of your cheese, once, as it's cast. It gives your candidate exactly 2 more votes than a plain ballot, and changes no other votes, pledges or cheese. | `shouts_buy_two_votes`, `Council.hear`, `Game.play` |
| A shout's cheese goes to nobody, and is never given back. But there's no debt, so if you'd have ended the night with nothing anyway, it leaves you no poorer. A mouse who wins a forfeit from you may then get 1 less. | `shouts_feed_nobody`, `Report.larder_after` |
| A mouse has two votes for each plain ballot, four for a shouted one, and one for each piece of cheese pledged to it. | `Council.votes`, `Larder.purse` |
| Each election has exactly one winner, and nobody has more votes. A tie goes to the swifter claim, and then to whoever spoke first. Nobody is sent without a ballot or a pledge. | `Council.leader` |

| Cards and the run | Where |
|-|-|
| The five speeds total 20. The cards stay as dealt all night, and no move changes a deal or what a die will show. | `game.deal`, `Game.play`, `Save.replay` |
| A call turns over the accused's real cards for the rest of the night, and nobody else's. | `Council.hear`, `Game`, `councils_keep_secrets` |
| Each night has one run, by the mouse who was elected, with as many dice as its true speed. | `Game`, `Game.play`, `Game.runner` |
| At dawn, the runner's cards and any that were called are revealed, and no others. After a failure, everyone's are. The record of a past night never changes. | `Report.new`, `reports_keep_secrets`, `Game.play` |
| The game ends after the third failure or the seventh run, and no sooner. | `Game`, `Game.play` |
| If seven nights pass with fewer than three failures, the mice with the most cheese win. Otherwise nobody does. | `Game.winners`, `Larder.best_fed` |

| The rivals | Where |
|-|-|
| No choice of a rival's depends on anyone else's hidden cards. It goes by its own cards, everyone's cheese, and what has been said and shown, tonight and on earlier nights. | `rivals_never_peek` |
| A rival's claim also depends on a random number, which is drawn apart from the cards and the dice. | `Game.whim`, `game.deal`, `luck_is_never_shared` |
| A rival always has something to say on its turn, and it's never against the rules. | `next_statement` |
| With one candle left, no rival votes for or pledges to a mouse whose face-up speed is 2, or is 3 when the cat is 7 steps away. | `next_statement` |
| Rivals remember every exposed lie to the end of the game. No other lie is ever on a mouse's record. | `Reputation.new`, `next_statement` |
| The lie or truth that a call shows is on the record at once, and counts only once. | `Game.reputation`, `Reputation.new` |
| A mouse's count of stingy nights is the number since it was last sent, or pledged to the mouse who was. | `Reputation.new` |

| The save | Where |
|-|-|
| A saved game is replayed in order, and stops only at its end or at a move that breaks the rules. | `Save.replay` |
| A move is saved if it's allowed and the tab finds the save as it was when the move was chosen. Otherwise it's dropped. | `Save.add` |
| If the tab finds a saved game, a new game replaces it only if it's the one that you gave up, just as the tab had seen it. | `Save.begin` |
| The page takes its step for replacing an unreadable save only after you've answered yes in a dialog. | The claim in app.stet |

Here is where the proofs stop:

- They don't show that a saved game is never lost, since they cover only the save that a tab reads from the browser. It's only tested that a tab is up to date before it saves, that it notices a save which it can't read, and that no other step replaces one.
- They don't cover what the page shows, or the code that takes your clicks, times the rivals' turns and stores the save.
- They don't rule out a crash or a hang.
- They say which random numbers are used, and not that those are fair or unrelated to each other. That rests on Stet's generator.
- They don't check the faces of the dice, the starting cheese, the size of the losses or the distances. Tests check those numbers.

A saved game is checked as it's loaded. One that's cut short, or has no seed, or has a speed outside 2 to 6, can't be read. One with a move that breaks the rules goes on from just before that move.

These are only tested:

- That the page passes the player's and the rivals' choices to these rules, along with the save that it had seen or the game that was given up.
- That a deal uses the whole deck, that the dice are fair, and that the odds and the total on the page are right.
- That rivals act on what they remember: they doubt liars, like to send liars, misers and the rich, and pay less to a runner that they resent. One test has a lie on the first night decide a ballot on the seventh.
- That rivals call on good evidence, go by a speed that's been shown, and lie less once they're caught. Against an honest player who never calls, they make about 2.2 calls a game, and nine in ten are right.
- That a rival counts the larger raid and its own nerve in its ballot, and that rivals play later nights just the same after a losing pledge as after a pass.
- That a voter who calls its candidate a liar or a miser is right, and that a plate marks a miser at the right dawns.
- That a game which was saved before the larger raid, or before calls and nerve, still replays whole.
- That games without a shout end as they did before there were shouts, and that a game saved then opens at the same ballot.
- That the speeds which rivals won't back on the last candle are just those with a chance under 25%, that their votes on other nights are as they were before that rule, and that a game saved before it opens with the same runner.
- That a rival who votes after a shout goes by its 4 votes.
- That whole games play through to their end, and that the receipts' figures add up to each mouse's cheese.
- The balance, over 2,000 games for each of sixteen simulated players, none of whom shouts. Whichever plays, the colony sometimes falls and each rival sometimes wins.
  - An honest player who never calls, and votes for the rival who looks swiftest, wins 31% by pledging 1 to that rival, 15% by pledging 1 to the one who looks slowest, and 14% by never pledging.
  - That 31% becomes 57% by calling when both the sweat and the total point to a mouse, 15% by always calling Bramble, and 10% by calling at random.
  - It becomes 38% by boasting by 1 when the odds are at least 75%, until caught, and 2% by always claiming 6.
  - Among players who never pledge, or who pledge as a rival would, one who boasts only when the odds are good does about as well as one who always tells the truth. Both beat one who always boasts, and one who always shirks hardly ever wins.
- All that the page shows, including that it keeps hidden cards hidden, and saving, reloading and playing in several tabs. A script kills Chromium to see that a move outlasts it.
- That a chosen speed, candidate or shout is plainly marked with forced colors, as in high-contrast mode. A script compares pictures.
- That the dawn's button waits its second, for a mouse, a finger and the keyboard. A script times it against the real fade.
- That "Play again" waits for a second with no press, through drawn runs of quick and held presses, and then takes the next. A script checks that an early press is forgotten even if the page hears of it late.
- That a tab which wakes up undoes nothing. One script suspends a window of Chromium on a rival's turn. Another stalls one before, after and in the middle of saving, at seven steps of the game. This rests on the order in which Chromium delivers its messages, which no standard promises.

Of the sounds, only the choice between the bell and the yowl is tested.

## The code

It's all in site/src, where a file's tests and styles are beside it.

| Part | Files |
|-|-|
| The rules | mice, cards, honesty, dice, nights, larder, council, report, game, save |
| The rivals | reputation, outlook, rivals |
| Words and notes | talk, wording, cues |
| State | session, save_slot, tabs, pacing, sound |
| The scene | kitchen, room, cat, burrow, plate, portrait, pieces |
| The rest of the page | app, top_bar, panel, meeting_prompts, run_prompts, dawn_button, again_button, press_gate, sight, choice, podium, leaflets, rulebook, ledger |

The page uses Stet's look, icons, dialogs, tooltips and data table. It leaves out toasts, since the mice announce everything themselves, and tabs, since a night's steps come in a fixed order.
