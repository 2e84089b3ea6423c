// A game in which the player runs a street market's few coins from stall to stall.
import ./views/calls { Calls }
import ./views/chalkboard { Chalkboard }
import ./views/counter { Counter }
import ./views/masthead { Masthead }
import ./views/street { Street }

view Page() {
  <div class="page light">
    <Masthead/>
    <main>
      <Street/>
      <div class="desk"><Calls/><Counter/><Chalkboard/></div>
    </main>
  </div>
}
