// A game in which the player runs a street market's few coins from stall to stall.
import ./game
import ./views/calendar { Calendar }
import ./views/calls { Calls }
import ./views/chalkboard { Chalkboard }
import ./views/closing { Closing }
import ./views/counter { Counter }
import ./views/hint { Hint }
import ./views/masthead { Masthead }
import ./views/street { Street }

type Popup = | calendar

var popup: Popup? = none

fn open(chosen: Popup) {
  game.stand_still()
  @popup = chosen
}

view Page() {
  <div class="page light">
    <Masthead on.calendar={open(:calendar)}/>
    <main>
      if game.market.is_closed() {
        <Closing/>
      } else {
        <Street/>
        if game.shows_hints { <Hint/> }
        <div class="desk"><Calls/><Counter/><Chalkboard/></div>
      }
    </main>
    if @popup == :calendar { <Calendar on.close={@popup = none}/> }
  </div>
}
