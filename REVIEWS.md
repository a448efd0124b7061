# Reviews

## 2027-01-08, at 5da0688

One bug, in saving. I found none in the rules.

### What I tried

All of it was on the built page, in Chromium.

- 43 whole games of random play with some reloads, checked each night against a separate model of README.md's rules: votes, the runner, cheese, receipts' figures, shown cards, records, misers, the winners and the ledger. They had 157 shouts, 156 calls, 15 tied elections, 6 forfeits that couldn't be paid in full, 9 fallen colonies and 2 shared wins. Nothing differed, and nothing panicked.
- A second tab that was hidden, frozen by the browser, paused in the debugger, left and returned to with Back, stalled, or suspended. Only the last two lost anything.
- A browser killed in the middle of a game, saves that were cut short or held odd values, and a tab of the version before shouts.
- A double click and a held Enter on "See how it ends", and pictures from 340 to 1,280 pixels wide.

### Bug: a tab that wakes up can wipe out the game played in another

**Input.** Tab B stops running while a rival has the floor. The player goes on in tab A, and then B runs again. To see it:

1. Open the welcome in two separate windows, A and B.
2. Run this in B's console. It begins a game, and stalls B for 45 seconds while Bramble has the floor.

       document.querySelector(".primary").click()
       setTimeout(() => { for (const end = Date.now() + 45000; Date.now() < end; ); }, 300)

3. Meanwhile, play A into night 2, and then wait for B.

**The right answer.** Both tabs show night 2. README.md says that "a tab that's out of date joins it instead of replacing it".

**What it did.** With no click and no warning, the game went back to the player's first claim on night 1, with 6 cheese each. The save fell from 22 moves to 2, and a reload didn't bring them back. That happened in 4 tries of 4.

It doesn't need the console. I also suspended B's process with SIGSTOP, and resumed it once A was on night 2, and the game was lost in 5 tries of 9. In two of those, A had started a new game, and the abandoned one took its place. A phone may suspend a background tab in that way, but I had no phone to try. Nothing was lost in 3 tries where B was suspended on the player's own turn.

### For the owner to decide

- **Should a save that can't be read be replaced without a word?** README.md's limits name this gap. A tab from before shouts was open beside a game on night 4 that had one. It showed the plain welcome, and "Take your seat" replaced that game in both tabs. The old text stays in the browser's storage, under a key that ends in `.unread`, but the page offers no way back to it. A save that's cut short gets the same plain welcome.
- **Should the player's shout always be seen?** The ticket says "I say something fitting". On night 4 the player votes last. If they shout for themselves and are sent, a wide screen never shows their words, since the runner has no speech bubble. The commentary has them, but only narrow screens and screen readers get that.

## 2027-01-08, at 824ac70

I found no new bug. The code is unchanged, so the one above is still open, and I didn't try it again.

### What I tried

I looked where the first review didn't: at the rivals, the controls, and storage that fails. It was on the built page in Chromium, apart from the simulated games.

- **Rivals.** In 30 whole games of random play, all 2,460 of their moves were the ones that the native code makes. I read each kind of sentence in those games' speech bubbles and prompts.
- **Balance.** 40,000 simulated games on fresh seeds, half of them with shouts. README.md's 31%, 57% and 38% came out as 29%, 55% and 36%. Shouting whenever one's candidate is behind cut the 29% to 14%.
- **Storage.** When it was blocked, or filled up during a game, play went on with a warning. Once there was room, the whole game was saved.
- **Recovery after a killed browser.** I killed it twice running, and just after a new game. I also slowed the recovery by up to 8 seconds, and played, reloaded or closed the tab meanwhile. The latest game always came back.
- **Controls.** A whole game by keyboard, and one by emulated touch. Double clicks and taps on the main button in each step of a night, Enter twice on "New game", Back with a shout half chosen, and muting.
- **Layout.** 54 positions at 17 sizes, from 320 to 3,440 pixels wide, with phones held sideways too. No control was covered, and no plate or prompt was too wide, though a phone has to scroll to the main button.

### For the owner to decide

- **Should a grudge outweigh the colony's certain fall?** Rivals will spend the last candle on a liar whose cards are face up, and who can't reach the cat. To see it, run this in the console of the only open tab:

      localStorage["stet-account/:unsent/who-bells-the-cat"] = '{"seed":5059,"moves":[]}'; location.reload()

  Claim 6 and pledge nothing each night, and vote for Sloe, Sloe, Bramble, Bramble, Pip, Sloe and Nettle. On night 7, with one candle left, a call shows that your speed is 2. Two dice make at most 6, and the cat is 7 steps away. Nettle, Sloe and Bramble send you anyway, and nobody wins. Bramble has the most cheese, and casts the deciding ballot when it could have sent Sloe. For a player who always claims 6, a run known to be hopeless came in 771 of 20,000 simulated games, and took the last candle in 16. It never came for an honest one. README.md says that rivals like to send liars, so this may be meant.
- **Should the dawn's button work before it can be seen?** After the last die, the dawn is invisible for half a second, but "On to night 2" is already in the place of the run's button, and takes clicks. A click there went straight to the next night in 3 tries of 3, as did clicking every 0.6 seconds to hurry the dice. The cheese is settled as usual, but that night's receipts are never shown, and the ledger doesn't have them.
- **Should a choice show in high-contrast mode?** With forced colors, the chosen candidate's tile looks just like the others. Only the main button names it.
