// Counts the winning rolls by trying every one.
fn winning_rolls(count: Int, steps: Int) -> Int {
  if count == 0 {
    return if steps <= 0 { 1 } else { 0 }
  }

  [0, 1, 1, 2, 2, 3].sum(face => winning_rolls(count - 1, steps - face))
}

test "the chances match a count of every roll" {
  (count, steps) = (each(0..=6), each(-1..=8))
  counted = F64(winning_rolls(count, steps)) / F64(6.pow(count))
  expect (chance(count, steps) - counted).abs() < 1e-12
}

// Two dice reach five steps in 5 of their 36 rolls.
expect percent(2, 5) == 14
expect percent(2, 7) == 0
expect percent(0, 0) == 100

// Six blanks in a row are unlikely, but they can happen.
expect percent(6, 1) == 99

test "each face comes up about as often as the chances assume" {
  var rng = random.new(1)
  var counts = [0; 4]
  for _ in 0..6000 { counts[roll(edit rng)] += 1 }
  for face, expected in [1000, 2000, 2000, 1000] { expect (counts[face] - expected).abs() < 120 }
}
