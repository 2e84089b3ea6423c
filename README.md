# Has Anyone Got Change?

A small game in a web page. Everyone at this street market has money, but it's all in the wrong sizes. You're the runner, and you carry coins and bills between the stalls before their customers give up.

The currency is the quill, with coins of 1, 3 and 4, and bills of 10, 20 and 50.

- **Run.** Click a stall, or use the arrow keys. Time passes only when you walk or wait, and a day has 60 steps, the first of which is taken for you.
- **Swap.** Lay out pieces from your satchel and the till. An IOU makes up any difference, and counts as part of the swap. The satchel holds 12 pieces, and no debt may pass 50.
- **Pay with an IOU.** If you owe one seller and another owes you, hand the first the second's IOU.
- **Cancel.** When debts come round in a circle, wipe them off the slate. Any circle that's left at closing is canceled for you.
- **Follow the money.** At closing, pick any bill or coin, and watch its day played back on the street.

There's a rosette for serving four in five, one for serving everyone, and one for a clean slate. Monday teaches the game with hints. All three can be won on each day up to Saturday, while Sunday is dealt at random. The browser keeps your best results. Each tab keeps its own day until it's closed or a reload catches it up, and a new tab opens the day that you last moved in.

**Play the whole week** in the calendar runs Monday to Saturday in turn, with the same money throughout. A bank holds the later days' pieces, and a night passes between each closing and the next morning. The week's 18 rosettes needn't all be winnable.

It's written in Stet, whose pages are experimental. It has only been tried in Chromium.

    stet run --watch    # serves the page, with Node 22.15 or later
    stet test
    stet prove
    stet release        # writes the site to site/dist

## The owner's rules

- The calendar never replaces a half-played day until the player has said yes, and one press too many never says yes for them. A day is half-played from its first step, swap, payment or cancel until the closing bell. The question names the day and time that would be lost, and "Keep playing" or Escape goes back to it as it was.
- It also asks about the half-played day or week that a new tab would open, whichever tab played it, and so do "Try again" and "On to" after a single day. If this tab has a different one, one question names both. Where the other tab has just played on from this one, that's one game, named at its later time. A yes is only for what was named, so it asks again if another tab has saved something else half-played meanwhile.
- A reload catches up with another tab that has played on from just there, even after "Try again".
- A reload keeps that tab's Hints switch, and pressing it isn't a move. Starting a day turns hints on for Monday and off for the others. Starting a week turns them on, and going on or trying again leaves the switch alone.
- Every debt can be read while the market is open. The slate writes an amount only where it's clear of the faces, the other arrows and the other amounts. If one has no such spot, or there are ten debts or more, they're all given in words under the drawing, beginning with your own.
- No pin in the replay covers another or leaves its stall. Where a stall's entries don't fit in two rows, one row has numbers, and a pin such as "and 56 more" stands for the rest. The entry that's being shown always has its own.
- The runner's stall is brought wholly into sight whenever a day opens, and whenever the window's width changes while the market is open. The page scrolls up or down too if it has to, so in a low window a morning note's first lines pass under its heading. Otherwise a swiped street stays where it was left until the runner moves. A reload finds the runner's stall in the street, but keeps how far down the page was.
- On a phone, the bar of calls begins with those within reach, and says how many there are if there's more than one. A window narrower than 344 pixels may cut off a call.
- At closing, the drawer says how many bills and coins there are, and lays them all out side by side. A sign to scroll down is at the foot of the window just while any is even partly below it, and presses go through the sign. The street stays in view above the pieces, in a window that's at least 600 pixels high.
- Each closing opens with the top bar in view, in a window that's at least 600 pixels high. Its debts have a line each: those that you owe, then those owed to you, and then the sellers' own.
- Every day is dealt as it always has been, so that old saves and rosettes open just as they were left.
- Debts needn't be paid by closing. On a single day, missing the clean slate is the whole penalty.
- There's no save for each day, and a move asks nothing. So a day or a week in a tab that's been closed is lost once another tab moves, or goes on or tries again in its own week.
- Like pieces that came into a till in the same step leave in order of their serial numbers.
- A reload may forget a swap that's laid out and not made.
- The hints plan for one customer and one stop at a time, so they may miss a sale, and a nearly full satchel may leave a useful swap unsuggested.

### Paying with an IOU

The owner has settled that all of these readings stand.

- At the stall of a seller whom you owe, the counter has a button for each other seller whose IOU you can pay with, in street order. It works until the closing bell. For half a second after a payment, the buttons are disabled, and a press within 48 pixels of that spot does nothing, whatever has moved there.
- The amount comes off what you owe this seller, and off what the other owes you. The other then owes it to this one, netted against any debt between the two. Nobody's net worth changes, no piece moves, and no other debt is touched.
- It pays the smaller of the two debts, or less if the other seller would then owe this one more than 50. Where nothing can be paid, there's no button.
- In a week, a payment gives way to the loans of the nights to come at the limit of 50, so that each is made in full and still no debt passes it. The florist borrows 10 from the baker for Tuesday and 7 for Saturday, and lends the baker 14 for Friday. So on Monday a payment can take the florist's debt to the baker up to 40. Help explains that, and the counter needn't.
- It counts as paying an overdue debt, takes no time, and leaves a swap that's laid out as it is. Like picking up a piece, it stops a walk or a wait.
- No hint or suggestion proposes it.

### In a week

- Each day has its usual stalls and visits. At Monday's dawn, the bank holds just the pieces for the five later days' usual purses, and for the till that each later stall has on its first day. They're numbered after Monday's own. Each person's share is their balance, which counts in their net worth and may go below zero. The runner can't use the bank.
- In the night, shoppers bank their purses, and each seller banks all but two pieces of each kind. Then shoppers draw the new day's usual purses in alphabetical order, and a seller whose stall is new draws their till. Last, each of the day's usual opening debts is made as a loan between two balances, and netted against any debt between the two.
- Like pieces leave the bank as they leave a till, last in and first out. All of a night's deposits count as one step, so among those the lowest serial number leaves first.
- The satchel and the slate carry over, and the runner starts at the baker's. A morning note says what each seller banked, who borrowed and what's overdue. Each tab remembers that it's been put away, until the next morning or another try.
- What the runner owes a seller after a closing is overdue from the next morning, until all of it is paid or canceled. Meanwhile that seller refuses any swap that would raise it, and says why. The slate and the counter mark it, and no hint or suggestion proposes a refused swap.
- Each closing has a table of the days so far. "With no runner" starts from that morning's money, and "Try again" from that morning, with the earlier days kept. The accounts run from Monday's dawn.
- The drawer has every piece that has been outside the bank. A diary and its replay cover the week so far, and a trip to or from the bank counts as changing hands.
- The calendar keeps the most rosettes of any week that has reached Saturday's bell, apart from those of single days. A week doesn't go on to Sunday.
- A week is half-played from its first move until Saturday's bell, even between days. Going on and trying again ask nothing. Trying Monday again leaves a week with no moves, and trying Saturday again makes it half-played once more.

## The rules that it keeps

These are proved, apart from the gaps that follow the table. The files are in site/src/rules, apart from diary.stet and pins.stet in site/src.

| Rule | Where |
|-|-|
| Money is never created or destroyed. The pieces are always the ones that the day or the week began with, and each is worth 1, 3, 4, 10, 20 or 50. | money, ledger, books, market, stint |
| Every swap is equal in value, counting its IOU, so it changes nobody's net worth. The satchel loses and gains just what was laid out, and no debt changes but the one with that seller. | books, market, session |
| Nobody gets richer or poorer, except by the price of what they've sold or bought. That holds across a week's nights too, counting bank balances. A sale touches no debt, and nobody else's money. | books, market, stint |
| A seller makes change whenever some combination in the till allows it, with the fewest pieces. | change, books |
| Nobody is left waiting at a till that could make their change. | customer, market |
| Each step brings just the customers who are due in the day's plan, and no step or swap loses one. Nobody gives up until their deadline has passed, or waits or is served after that. | customer, market |
| A step takes the runner one stall toward their goal, unless they're there. Swapping, paying with an IOU and canceling take no time. | people, market, session |
| There's one sale for each customer who's been served, with their name, stall and price, and there are no others. Each got the right amount of change. | customer, market |
| No move puts more than 12 pieces in the satchel, or takes a debt past 50. That a night's loans stay within 50 isn't proved, but is checked each morning. | market |
| While the market is open, any swap of real pieces within those limits is made, unless its two sides are the same or it would raise an overdue debt. | market, session |
| Paying with an IOU changes nobody's net worth, moves no piece, and touches no debt but those among the three people. The same amount comes off the runner's two debts, and is netted onto the sellers' own. | slate, books, market, session |
| While the market is open, paying with an IOU pays as much as it can, and is refused only if that's nothing. It pays no more than either debt. The seller who signed the IOU then owes the other at most 50, even with the later nights' loans added. Which loans are to come is only tested. | market, session |
| Canceling a circle leaves everybody's net worth unchanged. It takes the circle's smallest debt off each debt in it, touches no other, and moves no money. When the player cancels, it's a real circle that's canceled. | slate, books, market, circles, session |
| While the market is open, a move to cancel is accepted whenever the slate has a circle. None is left after the closing bell. | circles, session |
| Each time that a piece changes hands, a hop is added to its trail. The trail has no gaps, from whoever had it at the first dawn to whoever has it now, and no hop is ever dropped or altered. | piece, ledger, books, stint |
| Each hop in market hours belongs to a swap or a sale that was just made, and has its two people, day, time, stall and reason. No piece hops twice in one swap or sale. | ledger, books, customer, market |
| The bank's opening pieces are numbered after Monday's own, and each is credited to its owner. The balances always add up to the bank's cash, and the runner's is 0. No balance changes while the market is open, and nor does the bank's cash. | bank, books, stint |
| A night changes nobody's net worth, and leaves the satchel and the runner's debts alone. After it, each shopper has their usual purse, and each seller has what they had up to two of each kind, plus their usual till if the stall is new. The night's loans have been netted against the debts on the slate. | bank, night |
| The player can go on from a week's first five closings, and at no other time. The earlier days stay as they were, and the next opens at the baker's with one step taken. | stint |
| What's overdue in the morning is just what the runner owed at the closing before. No move raises an overdue debt or makes another overdue, and each stays so until none of it is left. | market, session, stint |
| A diary has an entry for each hop, in order, with its day, time, place and new holder. Putting those into words, including the time that's shown, is only tested. | diary |
| The replay's pins fit on the front of their stall or the bank, and none covers another. The entry that the replay has reached has a pin to itself. Counting a stall's entries, and drawing the pins, are only tested. | pins |
| Every move ends, and one that's refused changes nothing. | market, session |

The proofs cover what a move or a night does once it's made. These steps before and after are only tested:

- That a click or a key reaches the market as the right move, and that the page shows the result.
- That going on to the next day makes the night's trips to the bank and its loans. Going on is proved to keep every piece and everyone's net worth, and to mark the right debts overdue.
- Listing a slate's debts with the right amounts. The night's loans and the debts that the page shows both come from such a list.

These are checked as the page runs. A failure would stop that move with an error, and the proofs say nothing about such a move. Tests on generated days meet none.

- A day opens within the limits on the satchel and on debts, and no deadline comes before its arrival.
- A shopper can afford each visit, and still has what they offered when they're served.
- A pile that's been counted has a piece to hand over.
- The bank opens beside a Monday that has no part in it, has the pieces for every draw, and lends only between two sellers. stint.tests shows that it opens with just what will be drawn, and that no week's loans can pass the limit on debts, even after the largest payment between any two sellers on any day.

These are only tested:

- How a day is dealt: who comes when, with what money, and that their visits don't collide. deal.tests has a fingerprint of the whole deal for Monday to Saturday, and for 500 Sundays.
- Which pieces the bank is given, that each night is given the right day's usual plan, the order of its trips to the bank, and their hops' times and reasons. night.tests compares every piece, balance and debt with a slow model, through weeks that are played at random, some with as many payments as possible.
- That the circle which wipes off the most goes first. The list that it's picked from is checked on every way that four people can owe each other, and on some larger slates.
- Which of several like pieces moves, and that a piece does move when there's one like it on the other side of a swap.
- That an offer comes from the customer's own purse. It's proved that a purse offers the least that covers a price.
- The suggested swaps, the hints and the rosettes. Monday to Saturday are shown to be winnable by playing them as single days. Weeks are played to see that nothing refused is ever proposed.
- A diary's words, including the ware, where its first and last entries are set, and which pieces the drawer has.
- That the pins' numbers fit.
- Saving, including the Hints switch, trying a week's day again, and the figures that the page shows, such as the morning note's.
- That the runner's stall, the calls, the drawer's pieces and its sign, and the replay's bank are in sight, which is measured at several sizes of window.
- That every debt on the slate can be read, which is measured on slates of up to 21 debts, the most that there can be.
- The buttons for paying with an IOU, that a second press does nothing, and that a swap stays laid out.
- That the top bar is in sight at closing, and the order of the debts there.
- That only a yes replaces a half-played day or week, this tab's or another's, and that one press too many replaces none. A button that can start a day is disabled for a moment after it appears.

No test checks what the chimes sound like.

## The code

In site/src, rules/ has the market as plain values and functions, game.stet has the state, views/ has the screens, and art/ has the drawings.

It uses Stet's look, icons, dialog, tabs, shortcuts and data table. The question is an AlertDialog and not `dialog.confirm`, whose yes can't be held back for a moment. It leaves out toasts, since news appears at the stall where it happens and the morning note stays until it's put away, and tooltips, since every figure is already in view. It also leaves out zoomable, because on a phone the street only has to scroll sideways.
