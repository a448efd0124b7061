// The speed cards. The whole deck is dealt each night, so the five speeds always have the same
// total, and claims that add up to anything else show that someone is lying.
import random { Rng }
import ./mice { mouse_count }

pub const slowest = 2
pub const swiftest = 6
pub const total_speed = 20

pub type Card = Int where 1 <= it <= 3
pub type Speed = Int where slowest <= it <= swiftest
pub data Hand { first: Card, second: Card }

const deck: [Card; 10] = [1, 1, 1, 2, 2, 2, 2, 3, 3, 3]

pub fn Hand.speed(self) -> Speed { @first + @second }

// How many of the deck's 45 pairs of cards make a speed.
pub table pairs_making(speed: Speed) -> Int {
  2 or 6 => 3
  3 or 5 => 12
  else   => 15
}

pub fn deal(edit rng: Rng) -> [Hand; mouse_count] {
  claim result.sum(hand => hand.speed()) == total_speed

  var shuffled = copy deck
  rng.shuffle(edit shuffled)
  proof permutation_sum(shuffled, deck, card => card)
  prove shuffled.sum() == 20

  var hands = [Hand { first: 1, second: 1 }; mouse_count]
  for seat in 0..mouse_count {
    invariant every dealt in 0..seat {
      hands[dealt].speed() == shuffled[2 * dealt] + shuffled[2 * dealt + 1]
    }

    hands[seat] = Hand { first: shuffled[2 * seat], second: shuffled[2 * seat + 1] }
  }

  hands
}

test "every deal uses the whole deck, so its speeds add up to 20" (seed: Int) {
  var rng = random.new(seed)
  hands = deal(edit rng)
  dealt = hands.map(hand => hand.first) + hands.map(hand => hand.second)
  expect dealt.sorted() == [1, 1, 1, 2, 2, 2, 2, 3, 3, 3]
  expect hands.sum(hand => hand.speed()) == total_speed
}

test "the pairs that make each speed are those of the deck" {
  speed = each(2..=6)
  var pairs = 0
  for at, first in deck { pairs += deck[..at].count(second => first + second == speed) }
  expect pairs_making(speed) == pairs
}
