// The rules in full. Their numbers come from the code that enforces them, except the last candle's.
import ./cards { slowest, swiftest, total_speed }
import ./council { ballot_weight, shout_weight }
import ./dice
import ./game { candles }
import ./larder {
  backer_raid, full_forfeit, home_loss, least_to_call, nerve_reward, raid, runner_loss, shout_price,
  starting_cheese,
}
import ./nights { distance, last_night }
import ./pieces { Die }
import ./reputation { miser_nights }

pub view Rulebook() {
  <div class="rulebook">
    <Rule title="The aim">
      "Everyone starts with {starting_cheese} cheese. Have the most after {last_night} nights, and you "
      "win. But if all {candles} candles go out, the colony falls and nobody does."
    </Rule>
    <Rule title="1. Claim">
      "Each night you're dealt two secret cards, which add up to a speed from {slowest} to {swiftest}. "
      "Claim any speed you like. The five true speeds always total {total_speed}."
    </Rule>
    <Rule title="2. Pledge">
      "You may pledge to one other mouse's purse, up to all that you hold. Each piece buys that mouse "
      "a vote. You pay in full if it's elected and bells the cat. Otherwise your pledge is returned."
    </Rule>
    <Rule title="Or call a bluff">
      "If you hold at least {least_to_call} cheese, you may call another mouse's claim instead. There's "
      "one call a night, and for votes and misers it counts as a pass. The accused's cards turn face "
      "up for the night, and any difference from its claim is a lie, which goes on its record at "
      "once. Pledges stand, it can still be sent, and ties go by the claims as made."
    </Rule>
    <Rule title="3. Vote">
      "Your ballot is worth {ballot_weight} votes, and you may vote for yourself. The mouse with the "
      "most is sent. A tie goes to the swifter claim, and then to whoever spoke first."
    </Rule>
    <Rule title="Or shout your vote">
      "A shouted ballot is worth {shout_weight} votes, for any candidate, and costs {shout_price} cheese "
      "that you haven't pledged. You pay at once, to nobody, and never get it back. A shout doesn't "
      "make you a backer or count as helping. Rivals never shout."
    </Rule>
    <Rule title="4. Run">
      "The runner rolls a die for each point of its true speed, and takes a step for each paw. The "
      "cat is {distance(1)} steps away at first, and {distance(last_night)} by the end. A die's six faces are:"
      <svg viewBox="-30 -30 380 64" role="img" aria-label="0, 1, 1, 2, 2 and 3 paws">
        for at, face in dice.faces key at {
          <g transform="translate({64 * at} 0)"><Die face={face}/></g>
        }
      </svg>
    </Rule>
    <Rule title="If the cat is belled">
      "The runner shows its cards and takes its purse. Each mouse who pledged to it raids the pantry "
      "for {backer_raid}, whatever the size of its pledge. The others raid {raid} each."
    </Rule>
    <Rule title="If the cat wakes">
      "The runner loses {runner_loss} cheese and the others lose {home_loss}, as far as they have any. "
      "A candle goes out, and everyone must show their cards."
    </Rule>
    <Rule title="Nerve">
      "A runner who claimed more than its speed, wasn't the one called, and bells the cat takes "
      "{nerve_reward} from the pantry besides its purse. Its lie is still exposed and remembered."
    </Rule>
    <Rule title="The forfeit">
      "A liar pays its caller {full_forfeit}, and a mistaken caller pays the accused {full_forfeit}. "
      "That's paid at dawn, even the last, however the run ends, and after every other gain and loss. "
      "A mouse who then holds less pays what it has, and owes nothing more."
    </Rule>
    <Rule title="Misers">
      "A mouse helps only by being sent, or by pledging any amount to the mouse who is, however the "
      "run ends. After {miser_nights} nights in a row without helping, its plate marks it as a miser "
      "and counts the nights, until it helps again."
    </Rule>
    <Rule title="Your rivals">
      "They never see your cards unless the rules expose them, and they never forget a lie that is "
      "exposed. They like to send liars, misers and the rich, and to pay them little. They may "
      "call you or each other, and they lie less once they've been caught. Watch for sweat, which "
      "only you notice: a lying rival often shows it, and an honest one only sometimes."
    </Rule>
    <Rule title="The last candle">
      "With one candle left, no rival votes for or pledges to a mouse whose face-up cards give it "
      "under a 25% chance, even itself. That's a speed of 2, or of 3 when the cat is 7 "
      "steps away. Earlier pledges stand, you may still back anyone, and it goes if it's elected."
    </Rule>
  </div>
}

view Rule(title: Str, children: view()) {
  <div class="rule">
    <h3>{title}</h3>
    <p>children()</p>
  </div>
}
