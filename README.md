# Has Anyone Got Change?

This is a small game in a web page. Everyone at a street market has money, but it's all in the wrong sizes. You're the runner, and you carry coins and bills between the stalls so that sellers can give change before their customers give up.

## Start it

You need Stet, and Node 22.15 or later. The game has only been tried in Chromium. Run this in the project's folder:

    stet run --watch

Open http://127.0.0.1:8080. The first time, it's Monday at 8:10 am, and you're at the baker's with a 10. Femi has offered the florist 20 for tulips at 14, and the florist can't make 6 in change.

1. Press **Fetch for the florist**, which lays out your 10 against the baker's 4 + 3 + 3.
2. Press **Swap**.
3. Click the florist's stall to run there.
4. Press **Make their change**, and then **Swap**.

Femi gets 3 + 3 and says "Thank you!", and the top bar shows one customer served at 8:20 am.

## Play it

The money is the quill, with coins of 1, 3 and 4, and bills of 10, 20 and 50.

- **Run** by clicking a stall, or with the arrow keys. Time passes only when you walk or wait. A day has 60 steps, and the first is taken for you.
- **Swap** pieces between your satchel and a till. An IOU makes up any difference, and goes on the slate. The satchel holds 12 pieces, and no debt may pass 50.
- **Pay** a seller whom you owe with the IOU of one who owes you.
- **Cancel** debts that come round in a circle. Any circle that's left at closing is canceled for you.
- **Follow** any bill or coin at closing, and watch its day played back on the street.

There's a rosette for serving four in five, one for serving everyone, and one for a clean slate, and the browser keeps your best results. Monday teaches the game with hints, and **Days** opens a calendar of the others. All three rosettes can be won on each day up to Saturday, while Sunday is dealt at random. **Play the whole week** runs Monday to Saturday with the same money, and its 18 rosettes needn't all be winnable.

## What's proved, and what's only tested

### Proved

These hold however the game is played. The claims are in site/src/rules, apart from those in site/src/diary.stet and site/src/pins.stet.

- **Money is never created or destroyed.** The pieces are always those that the day or the week began with, and each has one of the six values. Nobody's net worth changes, even overnight, except by the price of what they sell or buy.
- **Every swap is equal in value,** counting its IOU. The satchel loses and gains just what was laid out, and only the debt with that seller changes. While the market is open, any swap of real pieces within the limits is made, unless its sides are the same or it would raise an overdue debt.
- **A seller makes change whenever the till allows it,** with the fewest pieces, so nobody waits at a till that could serve them. Each customer who's served has one sale and the right change, and there are no other sales. A sale touches no debt, and nobody else's money.
- **Customers come just when they're due,** and no step or swap loses one. Nobody gives up until their deadline has passed, or waits or is served after that.
- **Canceling a circle leaves everybody's net worth unchanged.** It takes a real circle's smallest debt off each debt in it, and touches no other debt or money. You can cancel whenever the open market has a circle, and none is left after closing.
- **Paying with an IOU pays as much as the rules below allow,** and is refused only if that's nothing. It moves no piece, and changes only the debts among the three people, by the same amount.
- **No move passes a limit** on the satchel or on a debt. Every move ends, and one that's refused changes nothing. A step goes one stall toward your goal unless you're there, and other moves take no time.
- **What's overdue in the morning is just what you owed at closing.** No move raises it or makes another debt overdue, and it stays overdue until none is left.
- **The bank's balances add up to its cash,** and yours is 0. Its opening pieces are numbered after Monday's and credited to their owners, and nothing there changes in market hours.
- **A night leaves the purses and tills as the rules below say,** nets its loans against the slate, and leaves your satchel and debts alone. You can go on from just a week's first five closings. The earlier days stay as they were, and the next opens at the baker's with one step taken.
- **Each piece has an unbroken trail,** which gains a hop each time it changes hands, and never has one dropped or altered. A hop in market hours has the people, day, time, stall and reason of a swap or sale that was just made, and no piece hops twice in one. A diary has an entry for each hop, in order, with its day, time, place and holder.
- **The replay's pins fit on their stall or the bank,** none covers another, and the entry that's shown has its own.

### Checked as the page runs

If one of these failed, the move would stop with an error, and the proofs say nothing about such a move. No test has met one.

- A day opens within the limits, even after a night's loans, and no deadline comes before its arrival.
- A shopper can afford each visit and still has what they offered, and a pile that's been counted has a piece to hand over.
- The bank has no part in Monday's money, has the pieces for every draw, and lends only between sellers.

### Only tested

- The page is only tested. That covers turning a click or a key into a move, showing the results, what's in sight, saving, trying again, the question and stray presses.
- So is the deal, which decides who comes when and with what money. A purse is proved to offer the least that covers a price, but that it's the customer's own purse is tested.
- So are the suggested swaps, the hints and the rosettes. Monday to Saturday are shown to be winnable by playing them as single days.
- That going on passes the night with the right day's plan is tested against a slow model, as are the order, times and reasons of the trips to the bank. Tests also check which pieces the bank is given, and which loans are still to come.
- Listing a slate's debts, for the page and for the night's loans, is tested, and so is picking the circle that wipes off the most.
- Tests check which of several like pieces moves, and that like pieces on both sides of a swap do move.
- They also check a diary's words and its first and last entries, which pieces the drawer has, and counting, numbering and drawing the pins.
- Some choices of chime are tested, but not what they sound like.

## The rules in detail

### Money and debts

- Like pieces leave a till or the bank last in, first out. Those that came in the same step, or in one night's deposits, leave in order of their serial numbers.
- Debts needn't be paid by closing. On a single day, missing the clean slate is the whole penalty.
- At the stall of a seller whom you owe, there's a button for each seller whose IOU can pay something, in street order, until closing. The amount comes off what you owe and what the other seller owes you. The other then owes it to this one, netted against any debt between them.
- It pays the smaller of the two debts, or less if one seller would owe the other more than 50, now or after a week's later loans. The florist borrows 10 from the baker for Tuesday, so on Monday a payment can take that debt only to 40. Help explains this, and the counter needn't.
- A payment counts toward an overdue debt, and leaves a swap that's laid out as it is. Like picking up a piece, it stops a walk or a wait.

### The whole week

- Each day has its usual stalls and visits, and you start at the baker's. The satchel and the slate carry over. A week doesn't go on to Sunday.
- At Monday's dawn, the bank holds just the pieces for the later days' usual purses, and for each later stall's first till. Each person's share is their balance, which counts in their net worth and may go below zero. You can't use the bank.
- In the night, shoppers bank their purses, and each seller banks all but two pieces of each kind. Then shoppers draw the new day's usual purses in alphabetical order, and a seller whose stall is new draws their till. Last, each of the day's usual opening debts is made in full as a loan between two balances, and netted against any debt between the two.
- A morning note says what each seller banked, who borrowed and what's overdue. Each tab remembers that it's been put away, until the next morning or another try.
- What you owe a seller after a closing is overdue until all of it is paid or canceled. The slate and the counter mark it, and that seller refuses any swap that would raise it, and says why.
- Each closing has a table of the days so far. "With no runner" and "Try again" both start from that morning, with the earlier days kept, while the accounts run from Monday's dawn.
- The drawer has every piece that has been outside the bank. A diary and its replay cover the week so far, and a trip to or from the bank counts as changing hands.
- The calendar keeps the most rosettes of any week that has reached Saturday's bell, apart from those of single days.

### Hints

- Starting Monday or a week turns hints on, and starting another day turns them off. Going on or trying again in a week leaves the switch alone. A reload keeps that tab's switch, and pressing it isn't a move.
- No hint or suggestion proposes a refused swap, or paying with an IOU. They plan for one customer and one stop at a time, so they may miss a sale, or a useful swap if the satchel is nearly full.

### Saves, tabs and the question

- Each tab keeps its own game until it's closed, and a new tab opens the one that was saved last. A reload catches up with another tab that has played on from just there, even after "Try again". It may forget a swap that's only laid out.
- Every day is dealt as it always has been, so old saves and rosettes open just as they were left.
- A game is half-played from its first step, swap, payment or cancel until its last closing bell, even between a week's days. Trying a week's Monday again leaves it with no moves, and trying Saturday again makes it half-played once more.
- The calendar asks before it replaces a half-played game, whether that's this tab's or the one that a new tab would open. So do "Try again" and "On to" after a single day. "Keep playing" or Escape goes back to the game as it was.
- One question names each such game by its day and time. If another tab has played on from this one, that's one game, named at its later time. A yes is only for what was named, so it asks again if another tab has saved something else half-played meanwhile.
- A move asks nothing, and nor does going on or trying again in a week. There's no save for each day, so any of those loses the game of a tab that's been closed.

### Stray presses

- One press too many never starts a day or says yes, since those buttons are disabled for a moment after they appear.
- For half a second after a payment, the payments' buttons are disabled, and a press within 48 pixels of that spot does nothing, whatever has moved there.

### What's in sight

- The runner's stall is brought wholly into sight when a day opens, and when the window's width changes in market hours. The page scrolls up or down too if it has to, so in a low window a morning note's first lines pass under its heading. Otherwise a swiped street stays put until the runner moves. A reload finds the runner along the street, but keeps how far down the page was.
- On a phone, the bar of calls begins with those within reach, and counts them if there's more than one. A window narrower than 344 pixels may cut off a call.
- Every debt can be read while the market is open. The slate writes an amount only where it's clear of the faces, the other arrows and the other amounts. If one has no such spot, or there are ten debts or more, they're all given in words under the drawing.
- Debts in words have a line each: those that you owe, those owed to you, and then the sellers' own. Each group is alphabetical under the slate, but not at closing.
- In a window that's at least 600 pixels high, each closing opens with the top bar in view, and the street stays in view above the pieces.
- The drawer counts the bills and the coins, and lays them all out side by side. A sign to scroll down is at the window's foot just while any is even partly below it, and presses go through the sign.
- If a stall's entries in the replay don't fit in two rows of pins, one row has numbers, and a pin such as "and 56 more" stands for the rest.

## Working on the code

    stet test       # takes about ten minutes, and needs Chromium
    stet prove
    stet release    # writes the site to site/dist

The page starts in site/src/app.stet, and its styles are in site/styles. In site/src, rules/ has the market as plain values and functions, state/ has what a tab remembers, views/ has the screens, and art/ has the drawings.

A file's tests are beside it, so those of the question are in site/src/views/question.tests. Subjects that span files have their own, in site/src/whole_week.tests, site/src/overdue.tests, site/src/deal.tests and site/src/state/two_tabs.tests. Spec functions such as `Market.allows`, and the slow model in site/src/rules/night.tests, repeat the code on purpose, so keep them apart from it.

The page uses Stet's look, icons, dialog, tabs, shortcuts and data table. The question is an AlertDialog, since the yes of `dialog.confirm` can't be held back. There are no toasts, since news appears at its stall or in the morning note, and no tooltips, since every figure is in view. The street only has to scroll sideways, so it isn't a zoomable.
