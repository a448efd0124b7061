// How a test plays a game, with or without a page.
//
// - For whole nights, begin with `Story(seed)` and add each `night`. It gives both the game and its
//   save.
// - To stop partway through a meeting, or just before its run, list the moves with `said`.
// - To let the rivals make their own choices for a whole game, use `play_out`, in players.tests.
import ./cards { Speed }
import ./council { Statement }
import ./game { Game, Move }
import ./helpers { no_pledges, offer }
import ./mice { Mouse }
import ./nights { Night, speaker, turn_of }
import ./save { Save }

// Whoever is sent on the first night bells the cat with the first seed, and wakes it with the
// second.
pub const belling_seed = 64
pub const waking_seed = 297

// With either seed, these are the first night's speeds, and the same but for Bramble's lie.
pub const true_claims: [Speed; 5] = [4, 3, 4, 4, 5]
pub const bramble_boasts: [Speed; 5] = [6, 3, 4, 4, 5]

// The moves of a meeting, or of its first part. Each list is in the order that the mice speak. If
// the player's ballot `is_shouted`, `night` says which of the ballots that is.
pub fn said(
  claims: [Speed],
  pledges: [Statement] = [],
  ballots: [Mouse] = [],
  is_shouted: Bool = false,
  night: Night = 1,
) -> List<Move> {
  var moves =
    claims.map(speed => Move.say(:declare(speed))) + pledges.map(pledge => Move.say(pledge))
  for turn, candidate in ballots {
    is_loud = is_shouted and turn == turn_of(night, :you)
    moves.push(:say(if is_loud { :shout(candidate) } else { :vote(candidate) }))
  }

  moves
}

// A game, and the save that leads to it. A move that the rules refuse fails the test.
pub type Story { pub readonly game: Game, pub readonly save: Save }

pub fn Story.new(seed: Int) -> Story { Story { game: Game(seed), save: Save { seed } } }

pub fn Story.play(edit self, move: Move) {
  expect @game.play(move)
  @save.moves.push(move)
}

pub fn Story.then(take self, moves: [Move]) -> Story {
  for move in moves { @play(move) }
  self
}

// Goes on from a dawn, to the next night or to the ending.
pub fn Story.rest(take self) -> Story { @then([:rest]) }

// Plays the next night as far as its dawn, and expects `runner` to be sent. Unless it's told
// otherwise, everyone but `liar` claims the truth, and everyone passes and votes for `runner`. Each
// list is by seat, whoever speaks first: Bramble, Pip, the player, Nettle and Sloe.
pub fn Story.night(
  take self,
  runner: Mouse,
  claims: [Speed; 5]? = none,
  liar: Mouse? = none,
  pledges: [Statement] = no_pledges,
  ballots: [Mouse; 5]? = none,
  is_shouted: Bool = false,
) -> Story {
  if @game.stage == :dawn { @play(:rest) }

  night = @game.council.night
  seats = List.filled_by(5, turn => speaker(night, turn).seat())
  speeds = claims else claims_in(@game, liar)
  candidates = ballots else [runner; 5]
  meeting = said(
    seats.map(seat => speeds[seat]),
    seats.map(seat => pledges[seat]),
    seats.map(seat => candidates[seat]),
    is_shouted: is_shouted,
    night: night,
  )

  for move in meeting { @play(move) }
  expect @game.runner() == runner
  while @game.stage == :running { @play(:roll) }
  self
}

fn claims_in(game: Game, liar: Mouse?) -> [Speed; 5] {
  var claims = [Speed(6); 5]
  for seat, mouse in Mouse.all {
    speed = game.hand(mouse).speed()
    claims[seat] = if mouse != liar { speed } else if speed == 6 { 5 } else { 6 }
  }

  claims
}

// A `night` for each of these runners, on which everyone claims 4.
pub fn Story.nights(take self, runners: [Mouse]) -> Story {
  for runner in runners { self = @night(runner, claims: [4; 5]) }
  self
}

// The pledges for a `night` on which every mouse who can gives 1 to `runner`.
pub fn Story.all_backing(self, runner: Mouse) -> List<Statement> {
  Mouse.all.map(mouse => {
    is_able = mouse != runner and @game.larder().held(mouse) > 0
    if is_able { offer(runner, 1) } else { Statement.pass }
  })
}

// With this seed, the first run succeeds and the next two fail.
pub const poor_seed = 243

// The second dawn of a player who has spent all that they had on Nettle, and holds 2 to her 9.
pub fn poor_player(seed: Int = poor_seed) -> Story {
  all_in = [:pass, :pass, offer(:nettle, 6), :pass, :pass]
  story = Story(seed).night(:nettle, pledges: all_in).night(:nettle)
  expect story.game.larder().held(:you) == 2 and story.game.larder().held(:nettle) == 9
  story
}

// The pledges for a `night` on which the player calls `accused`, and the others pass.
pub fn you_call(accused: Mouse) -> List<Statement> { [:pass, :pass, :call(accused), :pass, :pass] }
