// The seven nights, and how each differs from the rest.
import ./mice { Mouse, mouse_count }

pub const last_night = 7

pub type Night = Int where 1 <= it <= last_night

// How many steps it is from the mouse hole to the cat.
pub table distance(night: Night) -> Int {
  1 or 2      => 5
  3 or 4 or 6 => 6
  else        => 7
}

expect List.filled_by(last_night, at => distance(at + 1)) == [5, 5, 6, 6, 7, 6, 7]

// The mice speak from left to right, and each night begins one seat further along.
pub fn speaker(night: Night, turn: Size) -> Mouse {
  claim turn_of(night, result) == turn % mouse_count

  Mouse.all[(night - 1 + turn) % mouse_count]
}

// How many mice speak before this one in each round.
pub fn turn_of(night: Night, mouse: Mouse) -> Int {
  claim 0 <= result < mouse_count and (night - 1 + result) % mouse_count == mouse.seat()

  (mouse.seat() - (night - 1)).floor_mod(mouse_count)
}

expect speaker(1, 0) == :bramble and speaker(1, 7) == :you
expect speaker(4, 0) == :nettle and speaker(4, 2) == :bramble
expect speaker(7, 0) == :pip
