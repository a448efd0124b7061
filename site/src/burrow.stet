// The council under the floorboards: each mouse, how it looks and what it's saying.
import ./cards { Hand }
import ./council { Council }
import ./game { Game }
import ./mice { Mouse }
import ./pieces { Cards }
import ./plate { Plate }
import ./portrait { Mood, Portrait }
import ./talk
import ./wording

pub view Burrow(game: Game, has_begun: Bool) {
  <section class="burrow" aria-label="The council">
    <p class="commentary" role="status">{wording.commentary(game)}</p>
    for mouse in Mouse.all {
      speech = if has_begun { speech_of(game, mouse) } else { "{talk.greeting(mouse)}" }
      <article
        class="seat mouse-{mouse.name}"
        class.speaking={has_begun and game.council.speaker() == mouse}
      >
        <div class="air">
          if speech is some(line) { <p class="speech" key={line}>{line}</p> }
        </div>
        <Likeness game={game} mouse={mouse}/>
        <Plate game={game} mouse={mouse}/>
      </article>
    }
  </section>
}

view Likeness(game: Game, mouse: Mouse) {
  live is_sweating = game.stage == :meeting and game.is_sweating(mouse)

  <div
    class="likeness"
    data-tip={if @is_sweating { "Liars often sweat. Honest mice sometimes do." } else { none }}
  >
    <Portrait mouse={mouse} mood={mood_of(game, mouse)} is_sweating={@is_sweating}/>
    if @is_sweating { <span class="sr-only">"{mouse.title} is sweating."</span> }
    if cards_on_show(game, mouse) is some(hand) {
      <Exposure council={game.council} mouse={mouse} hand={hand}/>
    }
  </div>
}

fn cards_on_show(game: Game, mouse: Mouse) -> Hand? {
  match game.stage {
    :meeting | :running => game.council.face_up(mouse)
    :dawn => (try game.outcome()).shown_by(mouse)
    :over => none
  }
}

view Exposure(council: Council, mouse: Mouse, hand: Hand) {
  has_lied = council.has_lied(mouse, hand.speed())

  <div class="exposure" class.called={council.face_up(mouse) is not none}>
    <Cards hand={hand}/>
    <span class="stamp" class.lied={has_lied}>
      if has_lied { "Lied" } else { "True" }
    </span>
  </div>
}

fn speech_of(game: Game, mouse: Mouse) -> Text? {
  match game.stage {
    :running if game.runner() == mouse => none
    :meeting | :running => talk.remark(game.council, game.reports, mouse)
    :dawn => talk.excuse(try game.outcome(), mouse)
    :over => none
  }
}

fn mood_of(game: Game, mouse: Mouse) -> Mood {
  match game.stage {
    :running if game.runner() == mouse => :away
    :dawn => if game.has_reached_cat() { :glad } else { :scared }
    :over if game.has_fallen() => :away
    :over if game.winners().has(mouse) => :glad
    else => :calm
  }
}
