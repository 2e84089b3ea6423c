# Has Anyone Got Change?

A small game in a web page. Everyone at this street market has money, but it's all in the wrong sizes. You're the runner, and you carry coins and bills between the stalls before their customers give up.

The currency is the quill, with coins of 1, 3 and 4, and bills of 10, 20 and 50.

- **Run.** Click a stall, or use the arrow keys. Time passes only when you walk or wait, and a day has 60 steps.
- **Swap.** Lay out pieces from your satchel and the till. An IOU makes up any difference, and counts as part of the swap. The satchel holds 12 pieces, and no debt may pass 50.
- **Cancel.** When debts come round in a circle, wipe them off the slate. Any circle that's left at closing is canceled for you.
- **Follow the money.** At closing, pick any bill or coin, and watch its day played back on the street.

There's a rosette for serving four in five, one for serving everyone, and one for a clean slate. Monday teaches the game with hints. All three can be won on each day up to Saturday, while Sunday is dealt at random. The browser keeps your best results, and the day that you last moved in.

It's written in Stet, whose pages are experimental. It has only been tried in Chromium.

    stet run --watch    # serves the page, with Node 22.15 or later
    stet test
    stet prove
    stet release        # writes the site to site/dist

## The rules that it keeps

These are proved, for every call that returns. The files are in site/src/rules.

| Rule | Where |
|-|-|
| Money is never created or destroyed. The pieces are always those that there were at dawn. | books, ledger |
| Every swap is equal in value, counting its IOU, so it changes nobody's net worth. | books |
| Nobody gets richer or poorer, except by the price of what they've sold or bought. | books |
| A seller makes change whenever some combination in the till allows it, with the fewest pieces. | change, books |
| Nobody is left waiting at a till that could make their change. | customer, market |
| Canceling a circle leaves everybody's net worth unchanged. It takes the circle's smallest debt off each debt in it, touches no other, and moves no money. | slate, books |
| A piece's trail has no gaps, from whoever had it at dawn to whoever has it now. | piece, ledger |
| A move that's refused changes nothing. | market, session |

These are only tested:

- What each piece is worth, and the sums of a handful's value and size, which the proofs share with the code.
- When customers arrive and give up, what they offer, and that each one who's served matches a sale.
- The limits on the satchel and on credit, and finding the circles.
- The suggested swaps, the hints and the rosettes. Monday to Saturday are shown to be winnable by playing them.
- The times, places and words in a piece's diary, saving, and the figures that the page shows.

No test checks what the chimes sound like.

## The code

In site/src, rules/ has the market as plain values and functions, game.stet has the state, views/ has the screens, and art/ has the drawings.

It uses Stet's look, icons, dialog, tabs, shortcuts and data table. It leaves out toasts, since news appears at the stall where it happens, and tooltips, since every figure is already in view. It also leaves out zoomable, because on a phone the street only has to scroll sideways.
