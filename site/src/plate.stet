// The name plate under a mouse, with its cheese and its standing in tonight's election.
import ./council { Council }
import ./game { Game }
import ./mice { Mouse }
import ./pieces { Cheese }
import ./reputation { Reputation }
import ./wording

pub view Plate(game: Game, mouse: Mouse) {
  live is_leading = if game.stage == :over {
    game.winners().has(mouse)
  } else {
    game.council.leader() == mouse and game.council.votes(mouse) > 0
  }

  <div class="plate" class.leading={@is_leading}>
    <header>
      <h2>{mouse.title}</h2>
      <span class="held"><Cheese/>"{game.larder().held(mouse)}"</span>
    </header>
    <Repute known={game.reputation(mouse)}/>
    <Standing council={game.council} mouse={mouse}/>
  </div>
}

view Repute(known: Reputation) {
  <div class="marks">
    <p
      class="repute"
      class.trusted={known.truths > 0}
      class.tarnished={not known.lies.is_empty()}
      data-tip={wording.record(known)}
    >
      {known.label()}
    </p>
    if known.is_miser() {
      <p class="miser" data-tip="Hasn't run or backed the runner for {known.stingy_nights} nights.">
        "Miser ×{known.stingy_nights}"
      </p>
    }
  </div>
}

view Standing(council: Council, mouse: Mouse) {
  <dl>
    <div>
      <dt>"Claims"</dt>
      <dd class="figure claimed">
        if council.claim_of(mouse) is some(speed) { "{speed}" } else { "–" }
      </dd>
    </div>
    <div>
      <dt>"Purse"</dt>
      <dd class="tokens">
        for backer in Mouse.all {
          amount = council.larder.promised(backer, mouse)
          if amount > 0 { <PledgeToken backer={backer} amount={amount}/> }
        }
      </dd>
      <dd class="figure purse">"{council.larder.purse(mouse)}"</dd>
    </div>
    <div>
      <dt>"Votes"</dt>
      <dd class="tokens">
        for voter in council.voters_for(mouse) { <BallotToken council={council} voter={voter}/> }
      </dd>
      <dd class="figure votes">"{council.votes(mouse)}"</dd>
    </div>
  </dl>
}

view PledgeToken(backer: Mouse, amount: Int) {
  live meaning = "{amount} cheese from {backer.mention()}"

  <span
    class="token pledge mouse-{backer.name}"
    role="img"
    aria-label={@meaning}
    data-tip={@meaning}
  >
    "{backer.title.first_bytes(1)}{amount}"
  </span>
}

view BallotToken(council: Council, voter: Mouse) {
  live is_shouted = council.has_shouted(voter)
  live meaning = "{council.weight_of(voter)} votes from {voter.mention()}"
    + if @is_shouted { ", shouted" } else { "" }

  <span
    class="token ballot mouse-{voter.name}"
    class.shouted={@is_shouted}
    role="img"
    aria-label={@meaning}
    data-tip={@meaning}
  >
    if @is_shouted { "{council.weight_of(voter)}" } else { {voter.title.first_bytes(1)} }
  </span>
}
