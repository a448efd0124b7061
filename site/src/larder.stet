// Everyone's cheese, the pledges that are made from it, and how a run settles them.
import json { Json }
import ./mice { Mouse, mouse_count }

pub const starting_cheese = 6

// While the cat wears the bell, the mice who stayed home raid the pantry. Those who pledged to the
// runner get the larger share.
pub const raid = 2
pub const backer_raid = 3

// A runner whose boast comes off takes this from the pantry, besides its purse.
pub const nerve_reward = 2

// A failed run costs each mouse who stayed home the first of these, and the runner the second.
pub const home_loss = 1
pub const runner_loss = 3

// A mouse must hold this much to call a bluff.
pub const least_to_call = 2

// Whoever loses a call pays this much, if they have it.
pub const full_forfeit = 2

// A shouted ballot costs this much, which goes to nobody.
pub const shout_price = 1

pub data Pledge { to: Mouse, amount: Int }
pub Pledge is Json

pub data Forfeit { loser: Mouse, winner: Mouse }

// Pledged cheese still counts as its owner's, until a run settles it.
pub type Larder {
  cheese: [Int; mouse_count] = [starting_cheese; mouse_count],
  pledges: [Pledge?; mouse_count] = [none; mouse_count],
}
  // Nobody is in debt, or has pledged more than they hold.
  claim every mouse: Mouse { @cheese[mouse.seat()] >= 0 }
  claim every mouse: Mouse {
    if @pledges[mouse.seat()] is some(pledge) {
      1 <= pledge.amount <= @cheese[mouse.seat()] and pledge.to != mouse
    }
  }

pub fn Larder.new() -> Larder { Larder {} }

pub fn Larder.held(self, mouse: Mouse) -> Int { @cheese[mouse.seat()] }

pub fn Larder.pledge_by(self, mouse: Mouse) -> Pledge? { @pledges[mouse.seat()] }

// What `from` has pledged to `to`.
pub fn Larder.promised(self, from: Mouse, to: Mouse) -> Int {
  if @pledge_by(from) is some(pledge) and pledge.to == to { pledge.amount } else { 0 }
}

pub fn Larder.is_backing(self, mouse: Mouse, candidate: Mouse) -> Bool {
  @promised(mouse, candidate) > 0
}

// All that has been pledged to a candidate.
pub fn Larder.purse(self, candidate: Mouse) -> Int {
  claim result == Mouse.all.sum(backer => match @pledge_by(backer) {
    some(pledge) if pledge.to == candidate => pledge.amount
    else => 0
  })

  Mouse.all.sum(mouse => @promised(mouse, candidate))
}

// Returns false, and changes nothing, if the pledge isn't allowed.
pub fn Larder.pledge(edit self, from: Mouse, pledge: Pledge) -> Bool {
  spec is_affordable = 1 <= pledge.amount <= old @held(from)
  claim result == (is_affordable and pledge.to != from and old @pledge_by(from) is none)
  claim if result { @pledge_by(from) == pledge } else { identical(self, old self) }
  claim every mouse: Mouse { @held(mouse) == (old self).held(mouse) }
  claim every mouse: Mouse {
    mouse == from or @pledge_by(mouse) == (old self).pledge_by(mouse)
  }

  if pledge.to == from or @pledge_by(from) is not none { return false }
  if pledge.amount < 1 or pledge.amount > @held(from) { return false }
  @pledges[from.seat()] = pledge
  true
}

// The cheese that a mouse is free to spend, since a pledge may have to be paid in full.
pub fn Larder.unpledged(self, mouse: Mouse) -> Int {
  @held(mouse) - (@pledge_by(mouse)?.amount else 0)
}

pub fn Larder.pay_for_shout(edit self, mouse: Mouse) {
  proved require @unpledged(mouse) >= shout_price

  @cheese[mouse.seat()] -= shout_price
}

// What a mouse who stays home takes from the pantry, if `runner` bells the cat.
pub fn Larder.raid_by(self, mouse: Mouse, runner: Mouse) -> Int {
  if @is_backing(mouse, runner) { backer_raid } else { raid }
}

// The larder once `runner` has belled the cat.
pub fn Larder.after_success(self, runner: Mouse, has_nerve: Bool = false) -> Larder {
  spec for_nerve = if has_nerve { 2 } else { 0 }
  claim every mouse: Mouse { result.pledge_by(mouse) is none }

  // Each pledge to the runner is paid in full, and every other is returned. Only the runner's
  // backers get the larger raid, whatever they pledged.
  claim result.held(runner) == @held(runner) + @purse(runner) + for_nerve
  claim every mouse: Mouse {
    if mouse != runner {
      if @pledge_by(mouse) is some(pledge) and pledge.to == runner {
        result.held(mouse) == @held(mouse) + 3 - pledge.amount
      } else {
        result.held(mouse) == @held(mouse) + 2
      }
    }
  }

  // No cheese is lost or made on its way to the runner. The pantry gives one more for each backer.
  spec backers = Mouse.all.count(mouse => @pledge_by(mouse)?.to == runner)
  claim Mouse.all.sum(mouse => result.held(mouse) - @held(mouse)) == 4 * 2 + backers + for_nerve

  var cheese = @cheese
  for seat, mouse in Mouse.all {
    cheese[seat] += if mouse == runner {
      @purse(runner) + (if has_nerve { nerve_reward } else { 0 })
    } else {
      @raid_by(mouse, runner) - @promised(mouse, runner)
    }
  }

  Larder { cheese }
}

// The larder once `runner` has woken the cat.
pub fn Larder.after_failure(self, runner: Mouse) -> Larder {
  claim every mouse: Mouse { result.pledge_by(mouse) is none }

  // Every pledge is returned, so what a mouse loses doesn't depend on what it pledged.
  claim result.held(runner) == max(@held(runner) - runner_loss, 0)
  claim every mouse: Mouse {
    mouse == runner or result.held(mouse) == max(@held(mouse) - home_loss, 0)
  }

  // Nobody who has any cheese gets away for free.
  claim every mouse: Mouse {
    if @held(mouse) > 0 { result.held(mouse) < @held(mouse) }
  }

  var cheese = @cheese
  for seat, mouse in Mouse.all {
    loss = if mouse == runner { runner_loss } else { home_loss }
    cheese[seat] = max(cheese[seat] - loss, 0)
  }

  Larder { cheese }
}

// The larder once a forfeit is paid, as far as its loser can pay. That waits until the pledges are
// settled, so that it can't take cheese that was promised to the runner.
pub fn Larder.after_forfeit(self, forfeit: Forfeit) -> Larder {
  proved require every mouse: Mouse { @pledge_by(mouse) is none }
  proved require forfeit.loser != forfeit.winner
  claim every mouse: Mouse { result.pledge_by(mouse) is none }
  claim result.held(forfeit.loser) == max(@held(forfeit.loser) - 2, 0)

  // At most 2 cheese moves, and only to the winner. None is made or lost.
  claim 0 <= result.held(forfeit.winner) - @held(forfeit.winner) <= 2
  claim every mouse: Mouse {
    mouse == forfeit.loser or mouse == forfeit.winner or result.held(mouse) == @held(mouse)
  }

  claim Mouse.all.sum(mouse => result.held(mouse) - @held(mouse)) == 0

  paid = min(full_forfeit, @held(forfeit.loser))
  var cheese = @cheese
  cheese[forfeit.loser.seat()] -= paid
  cheese[forfeit.winner.seat()] += paid
  Larder { cheese }
}

// The mice who have the most cheese.
pub fn Larder.best_fed(self) -> List<Mouse> {
  claim every mouse: Mouse {
    result.has(mouse) == (every other: Mouse { @held(other) <= @held(mouse) })
  }

  claim not result.is_empty()

  Mouse.all.filter(mouse => Mouse.all.all(other => @held(other) <= @held(mouse)))
}
