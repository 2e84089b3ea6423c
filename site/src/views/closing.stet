// What takes the place of the game once the market has closed.
import ./accounts { Accounts }
import ./report { Report }

pub view Closing() {
  <div class="desk closing">
    <Report/>
    <section class="panel" aria-label="Where the money went"><Accounts/></section>
  </div>
}
