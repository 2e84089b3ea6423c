// A game in which the player runs a street market's few coins from stall to stall.
import ./state/game
import ./keys
import ./views/calendar { Calendar }
import ./views/calls { Calls }
import ./views/chalkboard { Chalkboard }
import ./views/closing { Closing }
import ./views/counter { Counter }
import ./views/help { Help }
import ./views/hint { Hint }
import ./views/masthead { Masthead }
import ./views/morning_note { MorningNote }
import ./views/question { Question }
import ./views/street { Street }

type Popup = calendar | help

var popup: Popup? = none

fn open(chosen: Popup) {
  game.stand_still()
  @popup = chosen
}

view Page() {
  <div class="page light" on.keydown={keys.press(event)}>
    <Masthead on.calendar={open(:calendar)} on.help={open(:help)}/>
    if game.shows_note { <MorningNote/> }
    <main>
      if game.market.is_closed() {
        <Closing/>
      } else {
        <Street/>
        if game.shows_hints { <Hint/> }
        <div class="desk"><Calls/><Counter/><Chalkboard/></div>
      }
    </main>
    if @popup == :calendar { <Calendar on.close={@popup = none}/> }
    if @popup == :help { <Help on.close={@popup = none}/> }
    if game.in_question is some((picked, games)) {
      <Question key={games} picked={picked} games={games}/>
    }
  </div>
}
