// A whole game. The seed fixes every deal and every die, so its moves are enough to replay it.
import json { Json }
import random
import ./cards { Hand }
import ./council { Council, Statement }
import ./dice { Face }
import ./larder { Larder }
import ./mice { Mouse, mouse_count }
import ./nights { Night, last_night }
import ./outlook { Outlook }
import ./report { Report }
import ./reputation { Lie, Reputation }

// Each failed run puts out a candle, and the colony falls with the last of them.
pub const candles = 3

pub type Stage = meeting | running | dawn | over
pub type Move = say(Statement) | roll | rest
pub Move is Json

pub type Game {
  seed: Int,
  hands: [Hand; mouse_count],
  pub readonly stage: Stage = :meeting,
  pub readonly council: Council,
  pub readonly rolled: List<Face> = [],
  pub readonly reports: List<Report> = [],
}
  claim @council.is_closed() == (@stage != :meeting)
  // Each night has exactly one run, by the mouse that its council elected.
  claim @reports.size == if @stage is :dawn | :over { @council.night } else { @council.night - 1 }
  claim every at, report in @reports {
    report.council.night == at + 1 and report.runner == report.council.leader()
  }
  claim every report in @reports { report.council.is_closed() }
  // A call shows the cards that the accused really holds.
  claim if @council.call is some(call) { call.hand == @hands[call.accused.seat()] }
  claim if @stage == :meeting { @rolled.is_empty() }
  claim if @stage == :running { @rolled.size < @hands[@council.leader().seat()].speed() }
  // The runner rolls its true speed, whatever it claimed.
  claim if @stage is :dawn | :over { @rolled.size == @hands[@council.leader().seat()].speed() }
  // No night begins after the third failure, and nothing else ends the game before its seventh.
  claim failures(@reports) <= if @stage is :dawn | :over { 3 } else { 2 }
  claim if @stage == :over { failures(@reports) == 3 or @reports.size == 7 }

spec fn failures(reports: [Report]) -> Int { reports.count(report => not report.is_belled) }

pub fn Game.new(seed: Int) -> Game {
  claim result.follows(seed) and result.council == Council(1, Larder())

  Game { seed, hands: deal(seed, 1), council: Council(1, Larder()) }
}

// A kind's position picks its stream, so changing this order would change every saved game.
type Luck = deal | die | whim | sweat

fn stream_number(night: Night, kind: Luck, index: Int) -> Int {
  100 * night + 10 * Int(kind) + index
}

// No whim or die is drawn from the numbers that shuffled the cards, or from another's numbers.
pub proof fn luck_is_never_shared(a: (Night, Luck, Int), b: (Night, Luck, Int)) {
  require a != b and 0 <= a.2 < 10 and 0 <= b.2 < 10
  claim stream_number(a.0, a.1, a.2) != stream_number(b.0, b.1, b.2)
}

// Each piece of luck has its own stream of the seed, so that no move can change it.
fn luck(seed: Int, night: Night, kind: Luck, index: Int = 0) -> random.Rng {
  proved require 0 <= index < 10

  random.stream(seed, stream_number(night, kind, index))
}

fn first_float(stream: random.Rng) -> F64 {
  var rng = copy stream
  rng.float()
}

fn deal(seed: Int, night: Night) -> [Hand; mouse_count] {
  claim result.sum(hand => hand.speed()) == 20
  claim last cards.deal returned dealt and result == dealt
  claim before cards.deal(stream) {
    stream == random.stream(seed, stream_number(night, :deal, 0))
  }

  var rng = luck(seed, night, :deal)
  cards.deal(edit rng)
}

fn throw(seed: Int, night: Night, die: Int) -> Face {
  proved require 0 <= die < cards.swiftest
  claim last dice.roll returned face and result == face
  claim before dice.roll(stream) {
    stream == random.stream(seed, stream_number(night, :die, die))
  }

  var rng = luck(seed, night, :die, index: die)
  dice.roll(edit rng)
}

// Tonight's cards, and the dice so far, are those that the seed gives, whatever has been said.
pub spec fn Game.follows(self, seed: Int) -> Bool {
  @seed == seed
    and @hands == deal(@seed, @council.night)
    and every die, face in @rolled { face == throw(@seed, @council.night, die) }
}

pub spec fn Game.dealt(self) -> [Hand; mouse_count] { @hands }

pub fn Game.hand(self, mouse: Mouse) -> Hand { @hands[mouse.seat()] }

// What a mouse knows, until the run ends.
pub fn Game.outlook(self, me: Mouse) -> Outlook {
  Outlook { me, speed: @hand(me).speed(), council: @council, reports: @reports }
}

// A number from 0 to 1 that decides whether a rival feels like lying tonight.
pub fn Game.whim(self, mouse: Mouse) -> F64 {
  // The seed would give the cards away too, so a whim takes nothing from it but its own stream.
  spec own_stream = random.stream(@seed, stream_number(@council.night, :whim, mouse.seat()))
  claim identical(result, first_float(own_stream))

  first_float(luck(@seed, @council.night, :whim, index: mouse.seat()))
}

// Two games with one seed may hold different cards, as far as a proof knows. Don't tie the hands to
// the seed in Game's own claims, or `rivals_never_peek` would have no such games to compare.
pub spec fn Game.has_seed_of(self, other: Game) -> Bool { @seed == other.seed }

// A rival who has lied usually sweats, and an honest one sometimes does. Only the player notices.
pub fn Game.is_sweating(self, mouse: Mouse) -> Bool {
  if @council.claim_of(mouse) is none { return false }
  var rng = luck(@seed, @council.night, :sweat, index: mouse.seat())
  mouse != :you
    and rng.chance(if @council.has_lied(mouse, @hand(mouse).speed()) { 0.6 } else { 0.15 })
}

// A mouse's cards on a night that has ended, if the player may know them. Once the game is over,
// nothing is secret.
pub fn Game.known_hand(self, report: Report, mouse: Mouse) -> Hand? {
  claim if mouse != :you and @stage != :over {
    result == report.shown_by(mouse)
  } else {
    result == deal(@seed, report.council.night)[mouse.seat()]
  }

  if mouse == :you or @stage == :over { return deal(@seed, report.council.night)[mouse.seat()] }
  report.shown_by(mouse)
}

pub fn Game.runner(self) -> Mouse? {
  // The mouse who's seen to go is the one who was elected.
  claim (result is not none) == @council.is_closed()
  claim if result is some(mouse) { mouse == @council.leader() }

  if @stage == :meeting { none } else { @council.leader() }
}

pub fn Game.has_reached_cat(self) -> Bool { @rolled.sum() >= @council.distance() }

// Tonight's report, once the run is over.
pub fn Game.outcome(self) -> Report? {
  if @stage is :dawn | :over { @reports.last() } else { none }
}

pub fn Game.reputation(self, mouse: Mouse) -> Reputation {
  // A call is on the record at once, and isn't counted again beside its night's report.
  spec reported = Reputation(@reports, mouse)
  spec night = @council.night
  claim if @reports.size < night and @council.call is some(call) and call.accused == mouse {
    had = @hand(mouse).speed()
    result.stingy_nights == reported.stingy_nights
      and if @council.claim_of(mouse) == had {
        result.truths == reported.truths + 1 and result.lies == reported.lies
      } else {
        result.truths == reported.truths
          and result.lies == reported.lies + [Lie { night, claimed: call.claimed, had }]
      }
  } else {
    result == reported
  }

  if @outcome() is none {
    Reputation.during(@council, @reports, mouse)
  } else {
    Reputation(@reports, mouse)
  }
}

pub fn Game.larder(self) -> Larder {
  if @outcome() is some(report) { report.larder_after() } else { @council.larder }
}

pub fn candles_left(reports: [Report]) -> Int {
  claim result == 3 - failures(reports)

  candles - reports.count(report => not report.is_belled)
}

pub fn Game.has_fallen(self) -> Bool { candles_left(@reports) <= 0 }

pub fn Game.is_decided(self) -> Bool { @has_fallen() or @reports.size == last_night }

// The best-fed mice share the win, but only if the colony has lasted all seven nights.
pub fn Game.winners(self) -> List<Mouse> {
  spec has_survived = @reports.size == 7 and failures(@reports) < 3
  claim result == if has_survived { @larder().best_fed() } else { [] }
  claim result.is_empty() == not has_survived

  if @is_decided() and not @has_fallen() { @larder().best_fed() } else { [] }
}

// Returns false if the move isn't allowed now.
pub fn Game.play(edit self, move: Move) -> Bool {
  spec before = (old self).larder()
  claim result or identical(self, old self)

  // A statement reaches the council just as it was said, and only the council can refuse it.
  claim if move is :say(statement) {
    if (old @council).after_hearing(statement, old @hands) is some(heard) {
      result and @council == heard
    } else {
      not result
    }
  }

  claim if move == :roll {
    result == (old @stage == :running) and identical(@council, old @council)
  }

  claim if move == :roll and result { @rolled.size == old @rolled.size + 1 }

  // Each dawn leads to the next night, unless it follows the third failure or the seventh run.
  claim if move == :rest { result == (old @stage == :dawn) }
  claim if move == :rest and result {
    if failures(old @reports) == 3 or old @council.night == 7 {
      @stage == :over and @council == old @council
    } else {
      @council.night == old @council.night + 1 and @council.turns_taken == 0
    }
  }

  claim if old @stage == :over { not result }

  // The cards stay as dealt all night, and no move can sway a deal or a die.
  claim if @council.night == old @council.night { @hands == old @hands }
  claim if (old self).follows(old @seed) { @follows(old @seed) }

  // Earlier reports never change. A run's end adds one, of that night's council, dice and cards.
  claim if old @stage == :running and @stage == :dawn {
    @reports == old @reports + [Report(@council, @council.leader(), @rolled, @hands)]
  } else {
    @reports == old @reports
  }

  // Nothing but a run's end releases a pledge.
  claim every mouse: Mouse {
    if @stage != :dawn and before.pledge_by(mouse) is some(pledge) {
      @larder().pledge_by(mouse) == pledge
    }
  }

  // Cheese moves as a run ends, by that night's council, cards and dice. At any other time, all
  // that moves is the 1 that the player pays for a shout.
  claim if old @stage == :running and @stage == :dawn {
    @larder() == Report(@council, @council.leader(), @rolled, @hands).larder_after()
  } else if result and move is :say(:shout(_)) {
    every mouse: Mouse {
      @larder().held(mouse) == before.held(mouse) - (if mouse == :you { 1 } else { 0 })
    }
  } else {
    every mouse: Mouse { @larder().held(mouse) == before.held(mouse) }
  }

  match (@stage, move) {
    (:meeting, :say(statement)) => {
      if not @council.hear(statement, @hands) { return false }
      if @council.is_closed() { @stage = :running }
    }
    (:running, :roll) => @roll()
    (:dawn, :rest) => @rest()
    else => return false
  }

  true
}

fn Game.roll(edit self) {
  require @stage == :running
  claim identical(@council, old @council) and @stage is :running | :dawn
  claim if @stage == :dawn {
    @reports.last() is some(report)
      and identical(report.council, @council)
      and report.runner == @council.leader()
      and report.is_belled == (@rolled.sum() >= @council.distance())
  }

  runner = @council.leader()
  speed = @hand(runner).speed()
  @rolled.push(throw(@seed, @council.night, @rolled.size))
  if @rolled.size == speed {
    @reports.push(Report(@council, runner, @rolled, @hands))
    @stage = :dawn
  }
}

fn Game.rest(edit self) {
  require @stage == :dawn

  if @is_decided() {
    @stage = :over
    return
  }

  @council = Council(@council.night + 1, @larder())
  @hands = deal(@seed, @council.night)
  @rolled = []
  @stage = :meeting
}
