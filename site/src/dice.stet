// The runner's dice. Each face is a number of steps toward the cat.
import random { Rng }

pub type Face = Int where 0 <= it <= 3

pub const faces: [Face; 6] = [0, 1, 1, 2, 2, 3]

pub fn roll(edit rng: Rng) -> Face { faces[rng.below(faces.size)] }

// The chance, from 0 to 1, that `count` dice show at least `steps` between them.
pub fn chance(count: Int, steps: Int) -> F64 {
  if steps <= 0 { return 1.0 }

  // Item n is the chance that the dice so far cover at least n steps.
  var reach = List.filled_by(steps + 1, n => if n == 0 { 1.0 } else { 0.0 })
  for _ in 0..count {
    reach = List.filled_by(steps + 1, n => faces.sum(face => reach[max(n - face, 0)]) / 6.0)
  }

  reach[steps]
}

// That chance in percent. Only what's impossible is 0, and only what's certain is 100.
pub fn percent(count: Int, steps: Int) -> Int {
  if steps <= 0 { return 100 }
  exact = chance(count, steps) * 100.0
  if exact == 0.0 { 0 } else { exact.round().to_int_clamped(1, 99) }
}
