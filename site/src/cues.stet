// Which notes go with each move.
import ./game { Game, Move }

// A note slides between two frequencies, in hertz. Its times are in seconds.
pub data Note { from: F64, to: F64, start: F64 = 0.0, length: F64, is_harsh: Bool = false }

fn chime(pitch: F64, start: F64) -> Note { Note { from: pitch, to: pitch, start, length: 0.9 } }

const squeak = [
  Note { from: 1500.0, to: 2200.0, length: 0.08 },
  Note { from: 1900.0, to: 1600.0, start: 0.09, length: 0.09 },
]

const clatter = [0.25, 0.34, 0.4].map(start => Note { from: 520.0, to: 180.0, start, length: 0.07 })
const creak = [Note { from: 90.0, to: 150.0, start: 0.3, length: 0.5, is_harsh: true }]
const bell = [chime(1568.0, 0.4), chime(2093.0, 0.55), chime(1568.0, 0.7), chime(2093.0, 0.85)]

const yowl = [
  Note { from: 420.0, to: 820.0, start: 0.5, length: 0.35, is_harsh: true },
  Note { from: 820.0, to: 240.0, start: 0.7, length: 1.0, is_harsh: true },
]

const fanfare = [chime(523.0, 0.0), chime(659.0, 0.15), chime(784.0, 0.3), chime(1047.0, 0.45)]
const lament = [chime(392.0, 0.0), chime(311.0, 0.3), chime(262.0, 0.6)]

// `game` is as the move has left it.
pub fn for_move(move: Move, game: Game) -> List<Note> {
  match (move, game.stage) {
    (:say(_), _) => squeak
    (:roll, :dawn) => if game.has_reached_cat() { bell } else { yowl }
    (:roll, _) => if game.rolled.last() == 0 { creak } else { clatter }
    (:rest, :over) => if game.winners().has(:you) { fanfare } else { lament }
    (:rest, _) => []
  }
}

test "the last die rings the bell or wakes the cat" {
  var played = Game(each(0..10))
  for _ in 0..5 { expect played.play(:say(:declare(4))) }
  for _ in 0..5 { expect played.play(:say(:pass)) }
  for _ in 0..5 { expect played.play(:say(:vote(:pip))) }
  while played.play(:roll) {}
  heard = for_move(:roll, played)
  expect if played.rolled.sum() >= 5 { heard == bell } else { heard == yowl }
}
