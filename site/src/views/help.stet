// How to play.
import widgets/dialog
import widgets/shortcuts
import ../art/currency { Token }
import ../keys
import ../rules/market { credit_limit, satchel_room }
import ../rules/money { Kind }
import ../words { capitalized }

pub view Help(on.close) {
  <dialog.Dialog class="help" aria-label="How to play" on.close={on.close()}>
    <h2 tabindex="-1" autofocus>"How to play"</h2>
    <p>"You're the market's runner. The money here is the quill, and it comes in six sizes."</p>
    <ul class="specimens">
      for kind in Kind.all { <li><Token kind={kind}/>{capitalized(kind.name)}</li> }
    </ul>
    <p>
      <strong>"Run. "</strong>
      "When a till can't make someone's change, they wait a few steps and then give up. "
      "Click a stall to go there. Time only passes when you walk or wait."
    </p>
    <p>
      <strong>"Swap. "</strong>
      "Trade pieces between the till and your satchel, which holds {satchel_room}. "
      "The yellow buttons lay out a useful swap for you. As soon as the till can make the change, "
      "the seller does, with as few pieces as possible."
    </p>
    <p>
      <strong>"Owe. "</strong>
      "If the pieces don't match, an IOU makes up the difference, up to {credit_limit} a stall."
    </p>
    <p>
      <strong>"Pay with an IOU. "</strong>
      "Say you owe the baker 7, and the florist owes you 4. At the baker's, press "
      "“Pay 4 with the florist's IOU”, and the florist owes that 4 to the baker instead of you. "
      "It takes no time, and pays overdue debts too. It pays less if one seller would owe another "
      "more than {credit_limit}, now or after the loans of a week's later nights."
    </p>
    <p>
      <strong>"Cancel. "</strong>
      "Say the baker owes the florist 7. Borrow 7 from the baker and lend it to the florist, and "
      "the three debts make a circle that cancels. Squaring a seller's account leaves them owing "
      "just what they're owed. Square them all, and the whole slate cancels."
    </p>
    <p>
      <strong>"Win. "</strong>
      "There's a rosette for serving four in five, one for serving everyone, and one for closing "
      "with a clean slate. The evening's shoppers bring coins, which helps with the last debts."
    </p>
    <p>
      <strong>"Play the whole week. "</strong>
      "Pick it under Days to play Monday to Saturday with the same money, for up to 18 rosettes. "
      "Each night, shoppers bank their purses and draw new ones, sellers bank all but two pieces "
      "of each kind, and some borrow from each other. You can't use the bank, and your satchel and "
      "the slate carry over. What you still owe a seller after a closing is overdue, and they'll "
      "refuse any swap that would raise it until all of it is paid or canceled. "
      "Trying again restarts just that day."
    </p>
    <details><summary>"Keys"</summary><shortcuts.Sheet commands={keys.commands}/></details>
    <footer><button class="primary" on.click={on.close()}>"Back to the market"</button></footer>
  </dialog.Dialog>
}
