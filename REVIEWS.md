# Reviews

## 2027-01-08, at 12e9f27

Two bugs, both in the page. No money went astray, no proved rule failed, and nothing panicked.

### What was tried

- Through the rules: 240 weeks and 2,000 Sundays, mixing random moves with the hints, and then every piece's diary. No hint was refused or kept asking for swaps without end, and each week's save replayed to the same money.
- Through the built page in Chromium: ten whole weeks, with 431 payments by IOU. You were worth 10 after every move, no debt passed 50, and each closing's accounts added up to 2,657. No step took over 0.2 seconds.
- Double clicks, double taps, held and modified keys, two tabs, full storage, saves that were cut short or edited, a diary of 1,202 entries, and Saturday's closing at five sizes of window.

To idle is to wait at the baker's until closing.

### Bugs

1. **One amount on the slate can hide another, so a debt shows the wrong figure.**
   - Input: at 1280 by 800, start a week, idle from Monday to Friday, and go on to Saturday. Cancel nothing. Walk to the fishmonger and take a 3 for an IOU. Walk to the florist and take a 50 for an IOU.
   - Right answer: all twelve debts can be read, including the potter's 3 to the tea seller. README.md says that the amounts on a crowded slate are apart, and until closing only the slate shows what one seller owes another.
   - What it did: there are eleven amounts in sight. Your 50 to the florist is drawn 2 pixels from the potter's 3, and covers it completely. So the only figures on the potter's arrow are that 50 and another debt's 10.
   - Two of the ten weeks above met this too. In one, the hidden amount was the player's own debt.
2. **A slipped double click on a payment changes the swap that's laid out.** This is small, since it can be seen and undone.
   - Input: at 390 by 800 on the single Monday, take 4 + 3 + 1 from the baker for an IOU. Give the florist the 3 and the cheesemaker your 10, each for an IOU, and walk back to the baker. Lay out a 1 to take. Click the middle of the second button, "Pay 8 with the cheesemaker's IOU", and click again 0.3 seconds later and 6 pixels away, so that the browser counts two single clicks.
   - Right answer: it pays once, and the counter still has just the 1 to take. README.md says that paying leaves a swap as it is, and paying.tests expects that of such a double click on the first button.
   - What it did: it paid once, but the second click also laid out your 4 to give. The totals went from 1 and 1 to 4 and 4. Double clicks that didn't slip, and double taps, were fine.

### For the owner to decide

These look deliberate, but each could hurt a player.

1. **An old tab can throw away a whole week without asking.** Leave one tab on an untouched Monday. In a second, play a week to Thursday, and close it. In the first, pick Friday in the calendar. Nothing is asked, a new tab now opens on Friday, and the week is gone. README.md allows the loss "once another tab moves", but here no move was made. That rule is also older than weeks, when at most one day was at stake. Should a tab ask before it replaces another's half-played week?
2. **A reload can undo "Try again".** Have two tabs at a week's Wednesday closing. Press "Try again" in the first, and "On to Thursday" in the second. Reload the first, and it's on Thursday, so Wednesday can't be tried again. Likewise, a tab at 11:30 am on Wednesday reloads to Thursday if a second tab has played on from there. A test asks for this catching up, but README.md says that each tab keeps its own day. Which should stand?
3. **The counter doesn't say why a payment falls short.** On a week's Monday, take a 50 from the cheesemaker and give it to the baker, each for an IOU, and walk back. The button reads "Pay 37 with the baker's IOU". After that you owe 13 and are owed 13, with no button and no reason. The room is being kept for a loan that the player hasn't seen yet. Only Help and README.md explain it.

## 2027-01-08, a second review, at d3caa2f

One small bug, in the page. No save was lost, no figure was wrong, and nothing panicked. The code hasn't changed since the review above, so its two bugs and three questions are still open.

### What was tried

- Old saves: 30 days and weeks, played at random in builds of dc669b8, 1a8ac5e and d6158e6, and then reloaded in this one. The tills, debts, calls, results, drawer and rosettes were all as they'd been left.
- Whether the advice does what it says, through the rules, in 51 weeks and 600 Sundays. Every "Make their change", "Settle up" and "Square their account" did so. After each of 6,641 hinted fetches, there was a swap that would serve that customer. In 2,594 made-up markets with 11 or 12 pieces in the satchel, no useful swap went unsuggested.
- Speed, with up to 38 coins hoarded in one till and the hints on, and in 24 more days played at random through Chromium, three with sound. Nothing held the page for 0.2 seconds, and no amount on the slate had its middle under a face.
- Windows from 320 pixels wide and 360 high, turning a phone, large text, dark and forced colors, Tab order, the rosettes' spoken names, and sorting the accounts by each column.
- Blocked storage, the Back button while another tab plays on, and a double click or tap on nine buttons that vanish when they're pressed.

### Bugs

1. **On a phone, a closing often has no sign to scroll down to the bills and coins.** This is small, since scrolling still finds them.
   - Input: at 390 by 800, start a week, idle through Monday, go on, and idle through Tuesday.
   - Right answer: "Scroll down for more" is in sight. README.md says that there's "a sign to scroll down while any are below the window".
   - What it did: all 18 bills and 33 coins are below the window, and so is the sign, by 128 pixels. Even the "Follow the money" tab is out of sight, so nothing says that another piece can be picked.
   - The sign is also missing at an idle week's Monday and Saturday, and on an idle single Friday, both at that size and at 1024 by 768. The idle single Monday has it at both.

### For the owner to decide

Neither breaks a written rule, and a swipe mends both.

1. **A phone's street can be left showing the wrong stalls.** At 844 by 390 on the single Thursday, walk to the potter, and turn the phone upright. The counter is the potter's, but the street shows the baker and the florist, with no runner, even after waiting a step. Likewise, at 390 by 800 on an untouched Thursday, scroll the street to the potter and pick Monday. It opens on two "Not today" shutters, with the runner and the first customer out of sight. The replay does find its piece when the width changes. Should the street find the runner?
2. **At 320 pixels wide, the bar of calls cuts off the cheesemaker's amount.** Idle on the single Wednesday until 11:30 am. The first call reads "Cheesemaker needs to give", with just a sliver of its 38, and that stall is out of sight too. At 344 pixels and wider, it fits. Does a phone that narrow matter?
