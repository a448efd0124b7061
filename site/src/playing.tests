// Steps that several files of page tests share.
import json
import test_tabs { BrowserTab, css, open_tab, wait }
import ./cards { Speed }
import ./council { Statement }
import ./game { Game, Move }
import ./mice { Mouse }
import ./nights
import ./rivals
import ./save { Save }

// Both seeds deal speeds of 4, 3, 4, 4 and 5 on the first night. Whoever is sent bells the cat with
// the first, and wakes it with the second.
pub const belling_seed = 64
pub const waking_seed = 297

// With either seed, these claims are true but for Bramble's.
pub const bramble_boasts: [Speed; 5] = [6, 3, 4, 4, 5]

// Saves a game as another tab would. A tab that's frozen doesn't hear of it.
pub fn save_elsewhere(tab: BrowserTab, save: Save, is_heard: Bool = true) {
  tab.store(:unsent, "who-bells-the-cat", json.encode(save), is_heard: is_heard)
}

pub fn saved_by(tab: BrowserTab) -> Save {
  json.decode<Save>(tab.stored(:unsent, "who-bells-the-cat") else panic("nothing is saved"))
}

pub fn open_game(seed: Int, take moves: List<Move> = []) -> BrowserTab {
  tab = open_tab("/")
  save_elsewhere(tab, Save { seed, moves })
  tab.reload()
  tab
}

// The moves of a meeting, or of its first part. Each list is in the order that the mice speak.
pub fn said(claims: [Speed], pledges: [Statement] = [], ballots: [Mouse] = []) -> List<Move> {
  claims.map(speed => Move.say(:declare(speed)))
    + pledges.map(pledge => Move.say(pledge))
    + ballots.map(candidate => Move.say(:vote(candidate)))
}

// The moves of an honest first night with either seed above, on which the player shouts.
pub fn shouted(pledges: [Statement], ballots: [Mouse]) -> List<Move> {
  var moves = said([4, 3, 4, 4, 5], pledges, ballots)
  moves[12] = :say(:shout(ballots[2]))
  moves
}

// Presses the main button, and waits until the game needs the player again.
pub fn proceed(tab: BrowserTab) {
  tab.click(css(".panel .primary"))
  wait(15s)
}

pub fn choose(tab: BrowserTab, choice: Str) { tab.click(css("input[aria-label='{choice}']")) }

// The moves of whole nights, on which everyone claims 4 and sends these runners for nothing.
pub fn nights_of(seed: Int, runners: [Mouse]) -> List<Move> {
  var save = Save { seed }
  for runner in runners {
    save.moves += said([4; 5], [:pass; 5], [runner; 5])
    while save.replay().stage == :running { save.moves.push(:roll) }
    save.moves.push(:rest)
  }

  save.moves
}

// Adds a night to a save, as far as its dawn. Everyone but `liar` tells the truth, and a mouse who
// isn't in `pledges` passes.
pub fn add_night(
  edit save: Save,
  runner: Mouse,
  pledges: [(Mouse, Statement)] = [],
  liar: Mouse? = none,
  is_shouted: Bool = false,
) {
  if save.replay().stage == :dawn { save.moves.push(:rest) }
  dusk = save.replay()
  order = List.filled_by(5, turn => nights.speaker(dusk.council.night, turn))
  claims = order.map(mouse => {
    speed = dusk.hand(mouse).speed()
    Speed(if mouse != liar { speed } else if speed == 6 { 5 } else { 6 })
  })

  offers = order.map(mouse => pledges.first_where(pair => pair.0 == mouse)?.1 else Statement.pass)
  save.moves += said(claims, offers)
  for mouse in order {
    save.moves.push(:say(if is_shouted and mouse == :you { :shout(runner) } else { :vote(runner) }))
  }

  while save.replay().stage == :running { save.moves.push(:roll) }
}

// Plays the night's meeting, by boasting, pledging nothing and voting for Sloe.
pub fn attend_meeting(tab: BrowserTab) {
  wait(5s)
  choose(tab, "Speed 6")
  proceed(tab)
  tab.click("Pledge nothing")
  wait(7s)
  choose(tab, "Sloe")
  proceed(tab)
}

// A game as far as its last run, before any die is rolled. The rivals make their own choices, while
// the player tells the truth, pledges nothing and votes for Sloe.
pub fn before_last_run(seed: Int) -> Save {
  var save = Save { seed }, played = save.replay(), last_ballot = 0
  while played.stage != :over {
    move: Move = match played.stage {
      :meeting => :say(rivals.next_statement(played) else honest_statement(played))
      :running => :roll
      else => :rest
    }

    expect played.play(move)
    save.moves.push(move)
    if move is :say(_) { last_ballot = save.moves.size }
  }

  save.moves.truncate(last_ballot)
  save
}

fn honest_statement(game: Game) -> Statement {
  match game.council.round() {
    :claims => :declare(game.hand(:you).speed())
    :pledges => :pass
    else => :vote(:sloe)
  }
}
