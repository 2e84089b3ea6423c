// What takes the place of the game once the market has closed.
import widgets/tabs
import ../diary { busiest_first, diary_of }
import ../state/game
import ./accounts { Accounts }
import ./follow { Diary, Drawer }
import ./replay { Replay }
import ./report { Report }

table Topic | title: Str {
  follow    | "Follow the money"
  accounts  | "The accounts"
}

live pieces = game.market.books.now.ledger.pieces

pub view Closing() {
  var topic = Topic.follow
  var serial = busiest_first(@pieces, true)[0]
  var shown = 0
  var is_playing = true
  live diary = diary_of(@pieces[@serial], game.stint)

  // The report takes the focus, which scrolls the top bar away if the report is a long one. Only a
  // low window needs that, since the street fills it.
  task show_top_bar {
    await next_draw()
    (_, window_height) = Window.size()
    if window_height >= 600 { Window.scroll("html", 0, 0) }
  }

  task play {
    run while @is_playing
    restart on @serial

    while @shown < @diary.size - 1 {
      await sleep(1500ms)
      @shown += 1
    }

    @is_playing = false
  }

  fn follow(chosen: Int) { (@serial, @shown, @is_playing) = (chosen, 0, true) }

  fn pause_at(entry: Int) { (@shown, @is_playing) = (entry, false) }

  <Replay kind={@pieces[@serial].kind} diary={@diary} shown={@shown}/>
  <div class="desk closing">
    <Report/>
    <section
      class="panel topics"
      class.alone={@topic == :accounts}
      aria-label="Where the money went"
    >
      <tabs.Tabs
        id="topics"
        aria-label="Topics"
        items={Topic.all}
        selected={@topic}
        on.select={@topic = value}
      >
        view label(tab) { {tab.title} }
      </tabs.Tabs>
      <tabs.Panel id="topics">
        match @topic {
          :follow => <Drawer pieces={@pieces} chosen={@serial} on.choose={follow(value)}/>
          :accounts => <Accounts/>
        }
      </tabs.Panel>
    </section>
    if @topic == :follow {
      <Diary
        piece={@pieces[@serial]}
        serial={@serial}
        diary={@diary}
        shown={@shown}
        on.show={pause_at(value)}
      />
    }
  </div>
}
