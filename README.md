# The Astounding Final Penny

A circus poster on which a grocer adds up a bill in old British money. Each price runs into the ring
as acrobats. Twelve pennies tumble into a shilling strongman, and a last penny for matches turns
twenty shillings into the Pound, an elephant.

Scroll down to run the show, and up to run it backward. **Play** scrolls for you until you take over.
The seed is in the address, as in `?seed=1`, so a link shows a friend the same bill, and **Another
bill** at the foot of the poster draws a new one. A missing or unreadable seed is replaced at random.

It's written in Stet, whose pages are experimental, and has been tried only in Chromium.

    stet run --watch    # serves it at http://127.0.0.1:8080, and needs Node 22.15 or later
    stet prove          # proves the claims
    stet test           # runs the tests, which need Chromium
    stet release        # writes the site to site/dist

## Its rules

The *running total* is the sum of the prices written on the bill so far. A price is written as its
performers run in, and those who are waiting to climb count too. The board and the bill carry a
column when the ring does, so just before a tumble they may read 3s 18d.

These are **proved**, for every seed:

- The last line is a penny box of matches, and the lines before it come to exactly 19s 11d.
- Every price is within the range that's listed for its ware. The ranges are a rough guess at the
  1930s, and weren't checked against a source.
- At every instant, even in a tumble, the list of who is in the ring is worth the running total.
- The show starts with an empty ring and ends with the elephant alone. Each scene starts with the
  company that the last one left.
- Whenever the show is at its trembling pose or at the customer's remembering, nineteen shillings
  and eleven pennies are up, and nobody else is in the ring.
- The scene that's looked up for a scroll position is never an entrance, in which a price would be
  half in the ring.

These are **only tested**:

- Making a bill and its scenes always finishes. The proofs are about the results when it does.
- The page draws the performers on that list, all within the stage. Wherever scrolling pauses, they
  match the handwritten prices and the board. The grocer and the headlines give the right prices.
- The ring glides to the scene that was looked up, and stops there.
- Scrolling back undoes every move, and nobody jumps between one scene and the next.
- Every show has the same finale, from the trembling to the ovation.
- Seeds 0 to 9,999, which include all that the page draws for itself, make different bills. A bill
  opens with tea, bacon and candles, and repeats no ware.
- The buttons, the address, reduced motion, and the layout at five sizes of window.

## The code

Everything in the ring is a function of the seed and one number, the playhead. In site/src:

- rules/ has the bill, the company, the scenes and the timeline, with all of the claims.
- ring/ has the choreography, the costumes and the scenery.
- poster/ has the title, the headlines and the encore, and paper.stet has the handwritten bill.
- lettering/ has the wood type and the grocer's hand, both drawn as SVG paths for this page.
- performance.stet follows the address and the scroll bar, and autoplay.stet is the Play button.

Of Stet's parts it uses the look and icons. The bill doesn't use extra/data_table, which is for
sorting, filtering and selecting: this one is a drawing of a sheet of paper, whose lines are inked a
stroke at a time and have to stay in order.
