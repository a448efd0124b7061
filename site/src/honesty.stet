// What makes a mouse's claim a lie. The running code asks here, and nowhere else. The `claim` lines
// and spec functions that check it must not, so that one slip can't change them both.
import ./cards { Speed }

pub type Honesty = truth | boast | shirk

pub fn judge(claimed: Speed, had: Speed) -> Honesty {
  if claimed > had { :boast } else if claimed < had { :shirk } else { :truth }
}

pub fn Honesty.is_lie(self) -> Bool { self != :truth }

test judge {
  4, 4 => :truth
  5, 4 => :boast
  3, 4 => :shirk
}
