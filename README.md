# Who Bells the Cat

A bluffing election for you and four rival mice. The cat has to be belled on each of seven nights, and everyone would prefer that someone else went. If the colony survives, the best-fed mouse wins.

    stet run --watch    # serves it at http://127.0.0.1:8080
    stet test           # runs the tests, some of them in Chromium
    stet prove          # proves the claims
    stet release        # writes the site to site/dist

It's a page of HTML and SVG, written in Stet. Stet's pages are experimental, and this one has only been tried in Chromium. The commands need Node 22.15 or later.

## How to play

Each night you're dealt two secret cards, which add up to a speed from 2 to 6. The mice then take turns, starting one seat further along each night.

1. **Claim** any speed. The true speeds always total 20, so the claims may show that someone is lying. Liars also tend to sweat.
2. **Pledge** cheese to one other mouse's purse, or pledge nothing. Each piece buys that mouse a vote.
3. **Vote** for anyone, including yourself. A ballot is worth two votes. A tie goes to the swifter claim, and then to whoever spoke first.
4. **Run.** The winner rolls a die for each point of its true speed, and needs 5 to 7 steps to reach the cat.

If the cat is belled, the runner shows its cards and takes its purse, and the others raid the pantry for 2 each. If not, the runner loses 3 cheese and the others 1, everyone shows their cards, and one of three candles goes out. When the last one does, nobody wins. Mice who finish level share the win.

Rivals discount what a known liar says. They like to send liars, the rich and mice who never pledge, and to pay them little. The ledger lists past claims, and shows every card once the game is over. The game is saved in your browser after each move, and reloading doesn't change a deal or a roll.

## The rules that it keeps

These are proved, for every state of the game.

| Rule | Where |
|-|-|
| Nobody can pledge more than they hold, or fall into debt. | `Larder` |
| Pledged cheese is paid in full or returned. It's paid only when its candidate is elected and bells the cat, and none is lost on the way. | `Larder.after_success`, `Larder.after_failure`, `Game.play` |
| A pledge stands until the run ends, and cheese moves at no other time. | `Game.play` |
| A failure costs every mouse who has any cheese. | `Larder.after_failure` |
| Each election has exactly one winner, and nobody has more votes. Each finished night has one run, by that mouse, with as many dice as its true speed. | `Council.leader`, `Game` |
| A rival's pledge and ballot depend only on its own cards, what has been said tonight, everyone's cheese, and the reports of earlier nights. Changing anyone else's cards changes neither. Its claim depends on the same things, and on one random number. | `rivals_never_peek` |
| A night's report holds only the runner's cards, or everyone's if the run failed. | `Report.new` |
| A statement is recorded as it was made, and only for the mouse whose turn it is. A refused move changes nothing. | `Council.hear`, `Game.play` |
| The winners are the mice with the most cheese, and there are none until seven nights have passed with fewer than three failures. | `Game.winners`, `Larder.best_fed` |

The proofs are about calls that return, and don't rule out a panic. These are only tested:

- That the page passes the player's choices to these rules, and that the third failure ends the game.
- How ballots and cheese add up to votes, and which mouse a tie favors.
- That the speeds total 20, that the dice are fair, and that the odds on the page are right.
- That rivals remember lies and act on them, that they only make legal moves, and that every game ends.
- The balance, over 200 games for each of eight simulated players. Whichever plays, the colony sometimes falls and each rival sometimes wins. Among players who pledge alike, one who boasts only when the odds are good does about as well as one who always tells the truth, and both beat one who always boasts or always shirks. A shirker who pledges as a rival would hardly ever wins, and an honest player wins more by never pledging.
- All that the page shows, including that it keeps hidden cards hidden, and saving, reloading and playing in two tabs.

Of the sounds, only the choice between the bell and the yowl is tested. The save holds the game's seed, so a player who reads it could work out the cards.

## The code

It's all in site/src, where a file's tests and styles are beside it.

| Part | Files |
|-|-|
| The rules | mice, cards, dice, nights, larder, council, report, game, save |
| The rivals | reputation, outlook, rivals |
| Words and notes | talk, wording, cues |
| State | session, sound |
| The scene | kitchen, room, cat, burrow, plate, portrait, pieces |
| The rest of the page | app, top_bar, panel, meeting_prompts, run_prompts, choice, podium, leaflets, rulebook, ledger |

The page uses Stet's look, icons, dialogs, tooltips and data table. It leaves out toasts, since the mice announce everything themselves, and tabs, since a night's steps come in a fixed order.
