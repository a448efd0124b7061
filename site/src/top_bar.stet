// The title, how the week is going, and the buttons that are always at hand.
import icons { Icon }
import widgets/dialog
import ./game { candles, candles_left }
import ./leaflets
import ./nights { last_night }
import ./session
import ./sound

pub view TopBar() {
  <header>
    <h1>"Who Bells the Cat"</h1>
    <div class="progress">
      <p class="night">"Night {session.current.council.night} of {last_night}"</p>
      <Candles lit={candles_left(session.current.reports)}/>
    </div>
    <div class="tools">
      <button class="ghost" aria-label="Ledger" on.click={leaflets.open(:ledger)}>
        <Icon name={icons.scroll_text}/><span>"Ledger"</span>
      </button>
      <button class="ghost" aria-label="Rules" on.click={leaflets.open(:rules)}>
        <Icon name={icons.book_open}/><span>"Rules"</span>
      </button>
      <button
        class="ghost"
        aria-label="Mute"
        data-tip="Mute"
        aria-pressed={sound.is_muted}
        on.click={sound.toggle()}
      >
        <Icon name={if sound.is_muted { icons.volume_x } else { icons.volume_2 }}/>
      </button>
      <button
        class="ghost"
        aria-label="New game"
        data-tip="New game"
        disabled={not session.has_begun}
        on.click={start_over()}
      >
        <Icon name={icons.rotate_ccw}/>
      </button>
    </div>
  </header>
  <dialog.ConfirmDialog/>
}

action start_over() {
  skip if running

  asked_about = session.seed
  is_sure = session.current.stage == :over
    or await dialog.confirm("Abandon this colony?", accept: "Start over", decline: "Keep playing")
  if is_sure { session.begin(asked_about) }
}

view Candles(lit: Int) {
  live meaning = "{lit} of {candles} candles lit. The colony falls when the last goes out."

  <div class="candles" role="img" aria-label={@meaning} data-tip={@meaning}>
    for candle in 0..candles {
      <svg viewBox="0 0 20 40">
        <path d="M10 20v-5" stroke="#8d8497" stroke-width="1.5"/>
        <rect
          x="5"
          y="19"
          width="10"
          height="19"
          rx="2"
          fill={if candle < lit { "#f6ead0" } else { "#57506a" }}
        />
        if candle < lit { <path class="flame" d="M10 1C3 10 5 17 10 17S17 10 10 1Z"/> }
      </svg>
    }
  </div>
}
