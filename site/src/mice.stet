// The five mice, in the order that they sit.
import json { Json }

pub const mouse_count = 5

pub table Mouse | title: Str {
  bramble       | "Bramble"
  pip           | "Pip"
  you           | "You"
  nettle        | "Nettle"
  sloe          | "Sloe"
}

pub Mouse is Json

// The mouse's position in any array that has an item for each mouse.
pub fn Mouse.seat(self) -> Int { Int(self) }

// The mouse's name in the middle of a sentence.
pub fn Mouse.mention(self) -> Str {
  if self == :you { "you" } else { @title }
}
