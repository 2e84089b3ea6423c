// A game in which the player runs a street market's few coins from stall to stall.
import ./game
import ./views/calls { Calls }
import ./views/chalkboard { Chalkboard }
import ./views/closing { Closing }
import ./views/counter { Counter }
import ./views/masthead { Masthead }
import ./views/street { Street }

view Page() {
  <div class="page light">
    <Masthead/>
    <main>
      if game.market.is_closed() {
        <Closing/>
      } else {
        <Street/>
        <div class="desk"><Calls/><Counter/><Chalkboard/></div>
      }
    </main>
  </div>
}
