// The title, the clock and the score so far.
import icons { Icon }
import ../rules/market { closing_time }
import ../state/game
import ../state/hints
import ../state/sound
import ../words { clock }

pub view Masthead(on.calendar, on.help) {
  <header class="masthead">
    <h1>"Has Anyone Got Change?"</h1>
    <dl class="tallies">
      <div><dt>{game.day.title}</dt><dd>{clock(game.market.time)}</dd></div>
      <div><dt>"Steps left"</dt><dd>"{closing_time - game.market.time}"</dd></div>
      <div><dt>"Served"</dt><dd>"{game.market.served_count()}"</dd></div>
      <div><dt>"Gave up"</dt><dd>"{game.market.gave_up_count()}"</dd></div>
    </dl>
    <nav aria-label="Menu">
      <button class="small" on.click={on.calendar()}>
        <Icon name={icons.calendar}/><span>"Days"</span>
      </button>
      <button class="small" aria-pressed={hints.are_on} on.click={hints.toggle()}>
        <Icon name={icons.lightbulb}/><span>"Hints"</span>
      </button>
      <button class="small" on.click={on.help()}>
        <Icon name={icons.book_open}/><span>"Help"</span>
      </button>
      <button
        class="small"
        aria-label={if sound.is_on { "Mute" } else { "Unmute" }}
        on.click={sound.toggle()}
      >
        <Icon name={if sound.is_on { icons.volume_2 } else { icons.volume_x }}/>
      </button>
    </nav>
  </header>
}
