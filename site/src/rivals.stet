// How a rival claims, pledges, calls and votes. Each choice is made from its Outlook, and never the
// Game.
import ./cards { Speed, slowest, swiftest }
import ./council { Statement, ballot_weight }
import ./dice
import ./game { Game, candles_left }
import ./larder { Pledge, home_loss, nerve_reward, runner_loss }
import ./mice { Mouse }
import ./outlook { Outlook }
import ./reputation { exposed_lie }

// `deceit` is how often a mouse tries a lie, and `generosity` is its usual pledge. `spite` weighs
// its grudges, and `envy` the cheese by which another mouse would lead it. `certainty` is how
// sure of a lie it must be to call it.
table Character | deceit: F64 | generosity: Int | spite: F64 | envy: F64 | certainty: F64 {
  vain          | 0.65        | 2               | 0.6        | 0.15      | 0.88
  timid         | 0.65        | 1               | 0.4        | 0.1       | 0.94
  stern         | 0.1         | 2               | 1.2        | 0.15      | 0.92
  sly           | 0.55        | 2               | 0.6        | 0.3       | 0.92
}

table character_of(mouse: Mouse) -> Character {
  :bramble => :vain
  :pip     => :timid
  :sloe    => :sly
  else     => :stern
}

// How much cheese a mouse would give to keep a candle alight.
table dread(candles: Int) -> F64 {
  3    => 4.0
  2    => 8.0
  else => 20.0
}

// How much of its deceit a mouse has left, once this many of its lies have been exposed.
table brazenness(times_caught: Int) -> F64 {
  0    => 1.0
  1    => 0.6
  else => 0.4
}

// A purse of this size looks full enough to the next mouse who's asked to add to it.
const ample_purse = 5

// What the speaker says next, if that's a rival.
pub fn next_statement(game: Game) -> Statement? {
  // The meeting never stalls on a rival: it speaks on its own turn alone, and is never refused.
  claim (result is not none) == (game.council.speaker() is some(mouse) and mouse != :you)
  claim if result is some(statement) {
    game.council.after_hearing(statement, game.dealt()) is not none
  }

  // On the last candle, no rival backs a mouse whose face-up cards give it under a 25% chance.
  claim if candles_left(game.reports) == 1 and game.council.call is some(call) {
    speed = game.hand(call.accused).speed()
    if speed == 2 or (speed == 3 and game.council.distance() == 7) {
      match result {
        :vote(candidate) | :shout(candidate) => candidate != call.accused
        :pledge(pledge) => pledge.to != call.accused
        else => true
      }
    }
  }

  // A rival decides on its true speed and all that's been said, with every exposed lie in mind.
  claim if result is some(statement) { last decide returned decided and decided == statement }
  claim before decide(outlook, _) {
    game.council.speaker() == outlook.me
      and outlook.speed == game.hand(outlook.me).speed()
      and outlook.council == game.council
      and outlook.reports == game.reports
  }

  claim before decide(outlook, _) {
    every report in game.reports {
      every mouse: Mouse {
        if exposed_lie(report, mouse) is some(lie) { outlook.reputation(mouse).lies.has(lie) }
      }
    }
  }

  claim before decide(outlook, _) {
    every mouse: Mouse { outlook.reputation(mouse) == game.reputation(mouse) }
  }

  me = try game.council.speaker()
  if me == :you { return none }

  decide(game.outlook(me), game.whim(me))
}

// Two games that look the same to a rival get the same pledge, call or ballot from it, whatever the
// other mice hold and whatever the dice will be. They get the same claim too, whatever the others
// hold, if they have the same seed or happen to give it the same whim.
pub proof fn rivals_never_peek(a: Game, b: Game, rival: Mouse) {
  require a.council.speaker() == rival and a.hand(rival) == b.hand(rival)
  require identical(a.council, b.council) and identical(a.reports, b.reports)
  require a.council.round() != :claims
    or a.has_seed_of(b)
    or identical(a.whim(rival), b.whim(rival))
  claim next_statement(a) == next_statement(b)
}

fn decide(outlook: Outlook, whim: F64) -> Statement {
  match outlook.council.round() {
    :claims => :declare(choose_claim(outlook, whim))
    :pledges if choose_call(outlook) is some(accused) => :call(accused)
    :pledges => if choose_pledge(outlook) is some(pledge) { :pledge(pledge) } else { :pass }
    :ballots => :vote(choose_ballot(outlook))
  }
}

fn choose_claim(outlook: Outlook, whim: F64) -> Speed {
  character = character_of(outlook.me)
  daring = if candles_left(outlook.reports) == 1 { 0.3 } else { 1.0 }
  times_caught = outlook.reputation(outlook.me).lies.size
  if whim >= character.deceit * daring * brazenness(times_caught) { return outlook.speed }

  wants_to_boast = match character {
    :vain => true
    :timid | :stern => false
    :sly => dice.chance(outlook.speed, outlook.council.distance()) >= 0.5
      and outlook.council.larder.best_fed() != [outlook.me]
  }

  if wants_to_boast { min(outlook.speed + 2, swiftest) } else { max(outlook.speed - 2, slowest) }
}

fn choose_call(outlook: Outlook) -> Mouse? {
  if not outlook.council.may_call(outlook.me) { return none }

  suspect = try outlook.others().max_by(mouse => outlook.chance_of_lie(mouse))
  if outlook.chance_of_lie(suspect) >= character_of(outlook.me).certainty { suspect } else { none }
}

// What it's worth to this mouse, in cheese, for `runner` to go.
fn worth(outlook: Outlook, runner: Mouse) -> F64 {
  (me, larder) = (outlook.me, outlook.council.larder)
  for_nerve = if outlook.council.is_uncalled_boast(me, outlook.speed) { nerve_reward } else { 0 }
  gain = if runner == me { larder.purse(me) + for_nerve } else { larder.raid_by(me, runner) }
  loss = if runner == me { runner_loss } else { home_loss }
  chance = outlook.guessed_chance(runner)
  chance * F64(gain) - (1.0 - chance) * (F64(loss) + dread(candles_left(outlook.reports)))
}

// How much this mouse holds against another, for its lies, its stinginess and its wealth.
fn resentment(outlook: Outlook, mouse: Mouse) -> F64 {
  if mouse == outlook.me { return 0.0 }

  (character, larder) = (character_of(outlook.me), outlook.council.larder)
  lead = max(larder.held(mouse) - larder.held(outlook.me), 0)
  character.spite * outlook.reputation(mouse).grudge() + character.envy * F64(lead)
}

// No grudge is worth staking the last candle on cards that everyone can see are too slow.
fn is_ruled_out(outlook: Outlook, mouse: Mouse) -> Bool {
  candles_left(outlook.reports) == 1
    and outlook.council.face_up(mouse) is some(hand)
    and is_long_shot(hand.speed(), outlook.council.distance())
}

// Whether the chance is under 25%. It's a table, and not worked out, so that a proof can follow it.
table is_long_shot(speed: Speed, distance: Int) -> Bool {
  2 | _ => true
  3 | 7 => true
  _ | _ => false
}

// A rival thinks again only if its pledge would go to a mouse who's ruled out.
fn choose_pledge(outlook: Outlook) -> Pledge? {
  claim if result is some(pledge) { not is_ruled_out(outlook, pledge.to) }

  pledge = try pledge_among(outlook, outlook.others())
  if not is_ruled_out(outlook, pledge.to) { return pledge }
  pledge_among(outlook, outlook.others().filter(mouse => not is_ruled_out(outlook, mouse)))
}

// A rival pays for a runner that it likes. One that it resents can be sent for nothing.
fn pledge_among(outlook: Outlook, candidates: [Mouse]) -> Pledge? {
  claim if result is some(pledge) { candidates.has(pledge.to) }

  (me, larder) = (outlook.me, outlook.council.larder)
  favorite = try candidates.max_by(mouse => worth(outlook, mouse) - resentment(outlook, mouse))
  is_in_the_lead = larder.purse(me) > 0 and outlook.council.leader() == me
  if is_in_the_lead and worth(outlook, me) > worth(outlook, favorite) { return none }

  var amount = character_of(me).generosity
  if is_in_the_lead { amount += 1 }
  if larder.purse(favorite) >= ample_purse { amount -= 1 }
  if resentment(outlook, favorite) >= 1.0 { amount -= 1 }
  amount = min(amount, larder.held(me))
  if amount > 0 { Pledge { to: favorite, amount } } else { none }
}

// A rival doesn't waste its ballot on a mouse who can no longer even draw level, unless all who
// can are ruled out.
fn choose_ballot(outlook: Outlook) -> Mouse {
  claim not is_ruled_out(outlook, result)

  council = outlook.council
  uncast = ballot_weight * Mouse.all.count(mouse => council.ballot_of(mouse) is none)
  needed = council.votes(council.leader()) - uncast
  allowed = Mouse.all.filter(mouse => not is_ruled_out(outlook, mouse))
  contenders = allowed.filter(mouse => council.votes(mouse) >= needed)
  choices = if contenders.is_empty() { allowed } else { contenders }
  choices.max_by(mouse => appeal(outlook, mouse)) else panic("only one mouse's cards are face up")
}

// A voter likes to send a mouse that it resents, and stands by one that it has paid for.
fn appeal(outlook: Outlook, candidate: Mouse) -> F64 {
  loyalty = 0.5 * F64(outlook.council.larder.promised(outlook.me, candidate))
  worth(outlook, candidate) + resentment(outlook, candidate) + loyalty
}
