# The Astounding Final Penny

A circus poster on which a grocer adds up a bill in old British money. Each price runs into the ring
as acrobats. Twelve pennies tumble into a shilling strongman, and a last penny for matches turns
twenty shillings into the Pound, an elephant.

Scroll down to run the show, and up to run it backward. **Play** scrolls for you until you take over.
The seed is in the address, as in `?seed=1`, so a link shows a friend the same bill, and **Another
bill** at the foot of the poster draws a new one. A missing or unreadable seed is replaced at random.
If the window changes size, the show keeps its place, even where the layout changes.
**Write your own bill**, at the title and the encore, puts a visitor's own order in the ring.

It's written in Stet, whose pages are experimental, and has been tried only in Chromium.

    stet run --watch    # serves it at http://127.0.0.1:8080, and needs Node 22.15 or later
    stet prove          # proves the claims
    stet test           # runs the tests, which need Chromium
    stet test --scripts # also judges photographs of the built page
    stet release        # writes the site to site/dist

## Its rules and limits

- The *running total* is the sum of the prices written on the bill so far. A price is written as its
  performers run in, and those who are waiting to climb count too.
- A price runs in by itself, in about a second, so that no pause finds it half in the ring.
  Scrolling back runs it out again.
- The bill and the board carry a column when the ring does, so they may read 3s 18d before a tumble.
- One performer may hide another inside a tumble.
- The trembling follows the clock. It isn't a move, and scrolling back needn't retrace it.
- The prices, whose ranges are in rules/wares.stet, are a guess at the 1930s.
- No two seeds from 0 to 9,999 share a bill. Other seeds may.
- In a window of at least 280x480 or at least 480x320, nothing on the bill is under 10 px. The ring
  and the bill are wholly in view, and no button, headline or stamp covers a coin or a figure.
  That goes for a visitor's bill too, and the order form fits the window and scrolls within it.
  Smaller windows keep working, but may be hard to read.
- Play stays in its corner. So as the ring slides into or out of the window, Play crosses its bill,
  over the blank total's dashes on the way in or the names on the way out. It can also lie over the
  title's and the encore's prose.
- In those windows no headline or placard lies over another, on a seed's bill or a visitor's. One
  whose act is short is set smaller, and keeps all of its words.
- Where the whole bill won't fit, it folds to its last two lines, and appears whole at the foot of
  the poster. There it passes beside Play, which covers none of it wherever scrolling stops.
  A line that's folded away leaves no ink, and those that are shown keep their tails.
  A bill of more than 19 lines, which only a visitor's can be, folds in any window under 650 px high.
- With a browser font of 16 to 24 px, no window that's at least 280 px wide scrolls sideways, and
  every button is whole and clear of the others. The title's and the encore's pass beside Play. A
  button's words grow with the font only as far as there's room.
- The spotlight darkens the ring, but not the speech balloons or the board.
- The face of all wood type on a gold placard has a contrast of at least 3 to 1 with the gold.

## A visitor's own bill

Nothing that a visitor wrote is lost unless they remove it, cancel or move on.

**The form** stops Play. Cancel or Escape throws away what was typed or ticked, and changes nothing
else.

- An order has one to ten lines. A line with nothing but spaces in its three boxes is ignored.
- A name has 1 to 18 characters, once spaces are trimmed and runs of them made single. It may have
  a to z in either case, digits, spaces, hyphens, ampersands and apostrophes. It's written in lower
  case, with ‘ and ’ made straight. A pasted tab counts as a space. Names may repeat.
- Shillings are 0 to 19 and pence 0 to 11, in digits alone. An empty box is 0. A line costs at least
  1d, and the order 19s 11d at most.
- The form shows the total, and what's left or over. It leaves out a price that it can't read, and
  says so.
- An order that breaks a rule doesn't start, and each fault is explained beside its line. Nothing is
  rounded or cut short. A good order starts at the empty ring.
- A line's ✕ removes it, unless it's the only one. A double click or tap removes just that line, and
  does nothing else: for three quarters of a second, another press on the same spot is ignored, and
  so is another by the keyboard. The form stays scrolled where it was, as nearly as its length allows.
  The focus goes to the nearest ✕, or to the only line.
- Below the lines is a tick box, **No meat or fish**, which starts unticked on a new order. If Mrs Pym
  couldn't make the order up without them, it doesn't start while that's ticked. The form says how
  much to add to the prices. That takes an order of under 5s 6d that names eight or more of the dearer
  wares.

**The show** opens with the visitor's lines, in their order.

- A name whose last word is a ware has that ware's picture and boast, and any other is a parcel. Only
  a space ends a word. Sweets count as a ware, though no seed's bill has them.
- If the order is short of 19s 11d, a placard announces its total, the grocer rules it off, and
  Mrs Pym makes up the difference at the usual prices. She repeats no ware, and takes none that's the
  last word of a visitor's line. If some is still wanting and no ware is cheap enough, she ends with
  sweets, at a shilling or less. The same order with the same tick always gets the same additions.
- With the box ticked, she takes no bacon, ham, salmon or sardines, and chooses among the other wares.
  It speaks only for her, so a visitor who writes "ham" still gets it.
- The finale is the same. The sweets and the last matches may appear even if the visitor has some.
- One or two strongmen wait their turn beside the tower. Three or more run straight to their places.
- Names are shown whole. One that's too wide for the bill or the balloon is written narrower, at the
  same height.

**The address** holds the order, as in `?order=goose.12.6_plum%20pudding.3.9_1%20lb%20tea.2.8`. Each
line is `name.shillings.pence`, lines are joined by `_`, and the whole is percent-encoded. It's read
by the form's rules.

- A good order outranks a seed. With an unreadable or forbidden one, the page shows the seed's bill,
  and says so at the title. That order stays in the address, where it can be mended. So does all
  else that was typed there, even after a plain `&` or `#`. Only a seed is added, in place of any
  that's unreadable, and a backslash becomes `%5C`.
- A ticked box is `&meat=no`, after the order. Any other value, or none, means unticked, and brings no
  notice. A seed's bill ignores it. The tick stays in the address with any order that's unreadable
  or forbidden.
- An order that the form won't start with the tick is a forbidden one. It gets the usual notice and a
  seed's bill, which may have meat.
- On a visitor's bill, **Change my bill** reopens the form with its lines and its tick. **The same
  again** replays it, **Another bill** draws an ordinary one and drops the tick, and Back returns to
  the visitor's.
- Back returns to the right bill, but needn't find the same place in it if the window has changed size
  meanwhile.

## What's proved and what's tested

These are **proved**, for every seed and every order.

Of the bill:

- A bill and its scenes always get made, without a panic.
- The last line is a penny box of matches, and the lines before it come to exactly 19s 11d.
- A seed's bill opens with tea, bacon and candles, and repeats no ware.
- Every price but a visitor's is within the range that's listed for its ware.

Of a visitor's order:

- An order that the form accepts has one to ten lines, and comes to 19s 11d at most. It has each line
  that isn't blank, in order, at the price that was typed, and adds up to the form's total. Each name
  is the typed one, tidied, and has 1 to 18 of the allowed characters. Tidying a name, telling which
  lines are blank and accepting every good order are only tested.
- An order's bill opens with exactly its lines, ticked or not, and has 27 lines at most.
- Mrs Pym adds only the shop's wares, and none twice. Any sweets are her last addition, at a shilling
  or less. Sweets aside, she takes no ware that a visitor's line names. Finding the ware that a line
  names is only tested.
- If the order is ticked, she adds no bacon, ham, salmon or sardines.
- A tick is refused only if she couldn't reach 19s 11d with every ware that's left to her, at its
  highest price, and a shilling's worth of sweets. That the tick bars no more than those four wares
  is only tested.
- The scene in which the grocer rules off an order comes only after the visitor's last line. That a
  short order has that scene and a full one doesn't, and where the rule is drawn, are only tested.

**The trip through the address is only tested.** The form puts the order and its tick in the address,
and the show reads them back from there. So it's tested, and not proved, that the order and the tick
that are performed are the ones that the form accepted.

Of the show:

- At every instant, even in a tumble, the performers are worth the prices that have ink on the bill.
  The pounds, shillings and pence for the board and the bill's total are a count of those performers.
  Each filled place in the tower, the pyramid and the queues has one performer.
- The wares are called in the bill's order. Each price runs in straight after its call, and has no
  ink until then. The ware's name is written by the end of its call.
- Before a ware is called, everyone has climbed and every twelve pennies have tumbled. A tumble
  turns exactly twelve pennies into one shilling. Each scene starts with the company that the last
  one left.
- Every show ends in the same way: the trembling, the remembering, the last penny's entrance, the
  ladder, the two tumbles and the ovation. At the first two of those, nineteen shillings and eleven
  pennies are up, and nobody else is in the ring.
- Every scene but a price's entrance has its own stretch of scrolling. Stopping partway through the
  stretch shows that scene, just as far through. No stop leaves a price half in the ring or half
  written.
- The top of the show has an empty ring and a blank bill. The bottom has the elephant alone and the
  whole bill.
- As the show glides to catch up with the scrolling, each step moves toward it, and never past it.

**The proofs stop** before anything is drawn. They start from a seed or an order, and the fraction
that's been scrolled, and end at two lists: who is in the ring, and what's written on the bill.
rules/promises.stet joins them up by making the same calls as performance.stet, so keep those two
alike.

These are **only tested**:

- The page measures the scrolling, makes those calls, and glides to rest at the right point of the
  scene.
- The performers can be seen, each coin is lettered with its worth, and all thirty tremble at
  19s 11d. This is judged from photographs of seed 1, at each call, after each entrance, in three
  leaps and climbs and through the finale, and at some of those on a phone's screen.
- Wherever scrolling pauses between tumbles, every coin is on stage and none lies over another,
  though a limb may. That's tried at 200 steps of every leap and climb that any price can call for,
  up to nineteen strongmen, and at 40 steps of the call and the bow at every total.
  In a tumble, which lasts until the new strongman has landed, one performer may hide another.
- The bill, the board and the headlines look like the right figures and letters. They're read from
  photographs of seed 1, by their likeness to the drawings in test/specimens. That leaves out the
  handwritten w, & and ', and the wood type's J, Q, X, Z, £, &, - and '. Every character that a name
  may have is tested to have a drawing, and those were only looked at.
- The bill and the ring's lettering stand out in light, dark and high-contrast themes.
- Wherever scrolling pauses, the performers that are drawn match the bill and the board (seed 40).
- Scrolling back puts every shape in the ring and on the bill where it was. That's compared in every
  scene of two seeds and an order with reduced motion, and in every kind of move with gliding.
  Entrances are left out, since scrolling can't stop in one. So is the shiver at 19s 11d.
- Nobody jumps, within a scene or between two. In seeds 0 to 9,999, which include all that the page
  draws for itself, each scene ends with every coin on stage and apart, and no two bills are the same.
- The grocer and the headlines give the right prices, and each headline arrives with its ware.
- No headline runs into another. That's measured for seeds 1 to 40 and five orders with the shortest
  acts, each in five wide windows and a share of 93 others.
- The size of the bill's writing, what's in view, what's covered and the page's width. They're
  measured at the end of a 19-line show, a 27-line one and one with the widest name, at 93 sizes of
  window, with and without a scroll bar.
- With a larger browser font, the page's width and every button are measured at 14 sizes with 16, 20
  and 24 px, and at the 93 with 17 to 24 px in turn. The ring and the bill are measured with 24 px
  at 13 sizes.
- The widest names and prices fit the bill, the balloon and their headlines, at six sizes.
- The form: its total, its tick box, its explanations, cancelling, and use by keyboard and touch.
  It's measured at seven sizes, with and without a scroll bar.
- A double press on a ✕ removes one line, and leaves the form in place with the focus in view. That's
  tried in 42 drawn cases, by mouse, finger and keyboard.
- An order and its tick come back the same from their address, and a bad order gets the notice and
  stays whole in the address.
- Seeds 0 to 9,999 have the bills and the moves that they had before visitors could write their own.
  Unticked orders have those that they had before the box, in one order of every length and total.
- The spotlight, the fold and the faces of the wood type, from photographs of seed 77.
- The buttons, the address and reduced motion. Resizing keeps the show's place, to the pixel.

These are **checked at run time**, where the page calls the rules: the playhead is a number, and a
frame has called no more lines than its bill has. The alphabets panic at a character that they lack.

## The code

Everything in the ring is a function of the bill and one number, the playhead. In site/src:

- rules/ has the order, its address, the bill, the company, the scenes and the timeline, with all of
  the claims.
- ring/ has the choreography, the costumes and the scenery.
- poster/ has the title, the headlines and the encore, and paper.stet has the handwritten bill.
- order_form.stet is the form on which a visitor writes their own.
- lettering/ has the wood type and the grocer's hand, both drawn as SVG paths for this page.
- performance.stet follows the address and the scroll bar, and autoplay.stet is the Play button.
  Both measure the scrolling through scrolling.stet.

test/ has the scripts that judge photographs and measure the layout. They're in JavaScript, since a
page test can't read a screenshot's pixels or a font's size, and they need only Node and `chromium`,
on the PATH or at CHROME_PATH.

Of Stet's parts it uses the look, icons and widgets/dialog. The bill doesn't use extra/data_table,
which is for sorting, filtering and selecting: this one is a drawing of a sheet of paper, whose lines
are inked a stroke at a time and have to stay in order. Nor does the form use its grid, since a cell
cursor would only get in the way of three plain boxes to a line.
