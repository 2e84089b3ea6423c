// A game in which the player runs a street market's few coins from stall to stall.
import ./keys
import ./state/game
import ./state/hints
import ./state/note
import ./state/starting
import ./state/walking
import ./views/calendar { Calendar }
import ./views/calls { Calls }
import ./views/chalkboard { Chalkboard }
import ./views/closing { Closing }
import ./views/counter { Counter }
import ./views/help { Help }
import ./views/hint { Hint }
import ./views/masthead { Masthead }
import ./views/morning_note { MorningNote }
import ./views/question { Question }
import ./views/street { Street }

// No button can replace a half-played game without going through the question.
claim never uses game.replace_with except [starting.pick, starting.answer_yes]

type Popup = calendar | help

var popup: Popup? = none

fn open(chosen: Popup) {
  walking.stand_still()
  @popup = chosen
}

view Page() {
  <div class="page light" on.keydown={keys.press(event)}>
    <Masthead on.calendar={open(:calendar)} on.help={open(:help)}/>
    if note.is_shown { <MorningNote/> }
    <main>
      if game.market.is_closed() {
        <Closing/>
      } else {
        <Street/>
        if hints.are_on { <Hint/> }
        <div class="desk"><Calls/><Counter/><Chalkboard/></div>
      }
    </main>
    if @popup == :calendar { <Calendar on.close={@popup = none}/> }
    if @popup == :help { <Help on.close={@popup = none}/> }
    if starting.asking is some(asking) {
      <Question key={asking.games} picked={asking.picked} games={asking.games}/>
    }
  </div>
}
