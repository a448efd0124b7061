// A game as the browser keeps it. Only the seed and the moves are saved, so whatever a save holds,
// it can only lead to a game that the rules allow.
import json { Json }
import ./game { Game, Move }

// There's no seed until the first game begins.
pub data Save { seed: Int? = none, moves: List<Move> = [] }
pub Save is Json

// Every field has a default, so JSON of another shape would otherwise pass for no game at all.
pub fn is_readable(text: Str) -> Bool {
  json.try_decode<Save>(text)?.seed is not none or text == json.encode(Save {})
}

// The game that these moves lead to, if the rules accept every one of them.
spec fn game_after(seed: Int, moves: [Move]) -> Game? {
  latest = moves.last() else return Game(seed)
  after_move(try game_after(seed, moves[..moves.size - 1]), latest)
}

pub fn Save.replay(self) -> Game {
  claim result.follows(@seed else 0)

  // It's a position that the saved game really reached, and the last one that the rules allow.
  claim any count in 0..=@moves.size {
    identical(game_after(@seed else 0, @moves[..count]), some(result))
      and (count == @moves.size or after_move(result, @moves[count]) is none)
  }

  @play_through().game
}

data Progress { game: Game, moves_made: Size }

// A move doesn't say whose it is, so after one that's refused, the rest would go to the wrong mice.
fn Save.play_through(self) -> Progress {
  claim result.game.follows(@seed else 0)

  var replayed = Game(@seed else 0)
  for at, move in @moves {
    invariant identical(game_after(@seed else 0, @moves[..at]), some(replayed))

    if not replayed.play(move) { return Progress { game: replayed, moves_made: at } }
  }

  Progress { game: replayed, moves_made: @moves.size }
}

// This save, if it's of the game with that seed. A player is asked about one game, and by the time
// that they answer, their tab may be showing another.
pub fn Save.if_of_game(self, seed: Int?) -> Save? {
  claim if @seed == seed { result == self } else { result is none }

  if @seed == seed { self } else { none }
}

// Begins a game, if there's none or it's just as it was when the player `abandoned` it. If another
// tab has begun a different one, or has moved since, its game goes on instead.
pub fn Save.begin(edit self, seed: Int, abandoned: Save?) {
  claim if old @seed is not none and old self != abandoned {
    identical(self, old self)
  } else {
    @seed == seed and @moves.is_empty()
  }

  if @seed is none or self == abandoned { self = Save { seed } }
}

// Adds a move that was chosen while the save was `seen`. It's dropped if the rules refuse it, or if
// another tab has moved since. It takes the place of any saved moves that couldn't be replayed.
pub fn Save.add(edit self, move: Move, seen: Save) {
  claim @seed == old @seed
  claim if old self == seen and after_move(seen.replay(), move) is some(next) {
    @moves == seen.moves[..@moves.size - 1] + [move]
      and identical(game_after(@seed else 0, @moves), some(next))
  } else {
    @moves == old @moves
  }

  progress = @play_through()
  if self == seen and after_move(progress.game, move) is not none {
    @moves.truncate(progress.moves_made)
    @moves.push(move)
  }
}

// The game once a move is made, unless it's refused. A claim can't call `play` itself.
fn after_move(game: Game, move: Move) -> Game? {
  var tried = game
  if tried.play(move) { tried } else { none }
}
