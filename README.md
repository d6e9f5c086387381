# The Astounding Final Penny

This page is a circus poster on which a grocer adds up a bill in old British money, where twelve
pence (d) make a shilling (s) and twenty shillings make a pound. Each price runs into the ring as
acrobats. Twelve pennies tumble into a shilling strongman, and a last penny for matches turns twenty
shillings into the Pound, an elephant.

## Watching a bill

The page is written in Stet, whose pages are experimental, and has been tried only in Chromium. With
Stet and Node 22.15 or later, run this in the project's folder:

    stet run --watch

Then open this address, and scroll down or press **Play**:

    http://127.0.0.1:8080/?order=goose.12.6_plum%20pudding.3.9_1%20lb%20tea.2.8

The grocer calls a goose at 12s 6d, a plum pudding at 3s 9d and a pound of tea at 2s 8d, and rules
them off at 18s 11d. His customer, Mrs Pym, adds rice at 5d and mustard at 7d. The company trembles at
19s 11d until she remembers the matches, and then there stands the elephant. Scroll up to run it all
backward.

That bill is a visitor's *order*, and **Write your own bill**, at the title and the encore, makes
another. An ordinary bill is drawn from a *seed*, as at `http://127.0.0.1:8080/?seed=1`.

## The rules

### What must always hold

1. At every instant, even in a tumble, the performers are worth the running total, which is the sum
   of the prices that have ink on the bill. Those who are waiting to climb count too. The board and
   the bill's total are a count of the same performers, and each filled place has just one.
2. Every seed and every good order gets a bill and a show. The last line is a penny box of matches,
   and the lines before it come to exactly 19s 11d.
3. Every price but a visitor's is within the range that's listed for its ware in rules/wares.stet.
4. A seed's bill opens with tea, bacon and candles, and repeats no ware.
5. An order's bill opens with exactly the visitor's lines, in their order, and has 27 lines at most.
6. Mrs Pym adds only the shop's wares, and none twice. Any sweets come last, at a shilling or less.
   Sweets aside, she takes no ware that a visitor's line names. If the order is ticked **No meat or
   fish**, she takes no bacon, ham, salmon or sardines.
7. Scrolling back undoes every move. The trembling follows the clock, and isn't a move.
8. A seed, or an order with its tick, always gives the same bill, so a link shows it to a friend. No
   two seeds from 0 to 9,999 share a bill, though others may.
9. Nothing that a visitor wrote is lost unless they remove it, cancel or move on.

### The show

- The show starts with an empty ring and a blank bill, and ends with the elephant alone and the whole
  bill. Its prices are a guess at the 1930s.
- The wares are called in the bill's order. Each name is written during its call, and its price runs
  in straight afterward, and is inked as it does.
- A price runs in or out by itself, in about a second, so no pause finds it half in the ring or half
  written. Every other scene has its own stretch of scrolling, and the show glides to the place that's
  been scrolled to, and never past it.
- One or two strongmen wait their turn beside the tower. Three or more run straight to their places.
- Before a ware is called, everyone has climbed, and every twelve pennies have tumbled into one
  shilling. The bill and the board carry when the ring does, so they may read 3s 18d until then.
- Wherever scrolling pauses, no coin hides another, except in a tumble. That lasts until the new
  strongman has landed.
- Every show ends with the trembling, the remembering, the last penny's entrance, the ladder, two
  tumbles and the ovation. In the first two of those, only nineteen shillings and eleven pennies are
  in the ring, and all of them are up.
- **Play** scrolls for you until you take over or open the form. **The same again** replays the bill,
  and **Another bill** draws a new seed and drops any order and tick.
- The show keeps its place when the window changes size. Back returns to the right bill, but needn't
  find the same place in it if the window has changed size meanwhile.

### The order form

- An order has one to ten lines. A line with nothing but spaces in its three boxes is ignored.
- A name has 1 to 18 characters, once spaces are trimmed and runs of them made single. It may have
  a to z in either case, digits, spaces, hyphens, ampersands and apostrophes. It's written in lower
  case, with ‘ and ’ made straight. A pasted tab counts as a space, and names may repeat.
- Shillings are 0 to 19 and pence 0 to 11, in digits alone, and an empty box is 0. A line costs at
  least 1d, and the order 19s 11d at most.
- The form shows the total, and what's left or over. It leaves out a price that it can't read, and
  says so.
- A good order starts at the empty ring. One that breaks a rule doesn't start, and each fault is
  explained, beside its line if it has one. Nothing is rounded or cut short.
- **No meat or fish** starts unticked. If Mrs Pym couldn't make the order up without them, the tick is
  a fault, and the form says how much to add to the prices. That takes an order of under 5s 6d that
  names eight or more of the dearer wares.
- A line's ✕ removes it, unless it's the only one. A double click or tap does no more than that, since
  for three quarters of a second another press on the same spot, or by the keyboard, is ignored. The
  form stays scrolled where it was, as nearly as its length allows. The focus goes to the nearest ✕,
  or to the only line.
- On a visitor's bill, **Change my bill** reopens the form with its lines and its tick. Cancel or
  Escape throws away what was typed or ticked, and changes nothing else.

### A visitor's bill

- A line names a ware if that's its last word, and only a space ends a word. It then has that ware's
  picture and boast, and any other line is a parcel. Sweets are a ware, though no seed's bill has them.
- If the order is short of 19s 11d, a placard announces its total, the grocer rules it off, and
  Mrs Pym makes up the difference. She takes sweets only if no other ware is cheap enough.
- The tick speaks only for her, so a visitor who writes "ham" still gets it. Her sweets and the last
  matches may appear even if the visitor has some.
- Names are shown whole. One that's too wide for the bill or the balloon is written narrower, at the
  same height.

### The address

- A missing or unreadable seed is replaced at random, and a good order outranks a seed.
- Each line of an order is `name.shillings.pence`. The lines are joined by `_`, percent-encoded, and
  read by the form's rules.
- A tick is `&meat=no`, after the order. Any other value, or none, means unticked, and brings no
  notice. A seed's bill ignores it.
- If the order is unreadable, or the form would refuse it or its tick, the page says so at the title
  and shows a seed's bill, which may have meat. All that was typed stays in the address, where it can
  be mended, even after a plain `&` or `#`. Only a seed is added, in place of any that's unreadable,
  and a backslash becomes `%5C`.

### The look

Windows of at least 280x480 or at least 480x320 get all of this, for any bill. Smaller ones keep
working, but may be hard to read.

- Nothing on the bill is under 10 px. During the show, the ring and the bill are wholly in view, and
  no button, headline or stamp covers a coin or a figure.
- Play stays in its corner, which sets a limit on that. As the ring slides into or out of the window,
  Play crosses its bill, over the blank total's dashes on the way in or the names on the way out. It
  can also lie over the title's and the encore's prose.
- Where the whole bill won't fit, it folds to its last two lines, which keep their letters' tails, and
  the others leave no ink. It then appears whole at the foot of the poster, where it passes beside
  Play. A bill of more than 19 lines, which only a visitor's can be, folds in any window under 650 px
  high.
- No headline or placard lies over another. One whose act is short is set smaller, and keeps all of
  its words.
- The order form fits the window, and scrolls within it.
- With a browser font of 16 to 24 px, no window that's at least 280 px wide scrolls sideways, however
  low it is. Every button is whole and clear of the others, and its words grow only as far as there's
  room. The title's and the encore's buttons pass beside Play.
- The spotlight darkens the ring, but not the speech balloons or the board.
- The lettering on the bill and in the ring stands out in light, dark and high-contrast themes. The
  face of all wood type on a gold placard has a contrast of at least 3 to 1 with the gold.

## What's proved and what's tested

    stet prove            # proves the claims
    stet test             # runs the tests, which need Chromium
    stet test --scripts   # also measures and photographs the built page
    stet release          # proves, tests, and writes the site to site/dist

The proofs start from a seed or an order and the fraction that's been scrolled. They end before
anything is drawn, at two lists: who is in the ring, and what's written on the bill.
rules/promises.stet joins them up by making the same calls as performance.stet, so keep those two
alike. Within those bounds, these are **proved** for every seed and every order:

- Rules 1 to 6 hold. Finding the ware that a line names is only tested.
- The show starts, calls its wares, carries and ends as "The show" says, and each scene starts with
  the company that the last one left.
- Each scene but an entrance has its stretch of scrolling, and a stop partway through it shows that
  scene just as far through. No stop leaves a price half in, and each step of a glide moves toward the
  stop and never past it.
- An order that the form accepts keeps to the limits on its lines, names and total. It has each line
  that isn't blank, in order, under its tidied name and at the price typed, and adds up to the form's
  total. Tidying a name, telling which lines are blank and accepting every good order are only tested.
- A tick is refused only if Mrs Pym couldn't reach 19s 11d with every ware that's left to her, at its
  highest price, and a shilling's worth of sweets. That it bars no more than four wares is only tested.
- An order is ruled off only after its last line. That a short order is and a full one isn't, and
  where the rule is drawn, are only tested.

The rest is **only tested**, and each test says which bills and windows it tries:

- Rules 7 to 9, the form, the address, the buttons, resizing and reduced motion are tested. An order
  reaches the show by way of the address, so it isn't proved that the order and the tick that are
  performed are the ones that the form accepted.
- Tests check that the page measures the scrolling, makes the proved calls and draws their answers,
  and that the grocer and the headlines give the right prices at the right time.
- The choreography is sampled, to see that nobody jumps, and that between tumbles every coin is on
  stage and clear of the others, though a limb may not be.
- What "The look" promises is measured or photographed. Photographs also show that the performers can
  be seen, are lettered with their worth and tremble, and that the lettering reads rightly. A few rare
  characters aren't in them, and were only looked at.

Two things are **checked at run time**, where the page calls the rules: the playhead is a number, and
a frame has called no more lines than its bill has. The alphabets panic at a character that they lack.

## The code

Everything in the ring is a function of the bill and one number, the playhead. These are in site/src:

- rules/ has all of the claims, with its tests beside each file. bill.stet prices the wares that
  seed_basket.stet or Mrs Pym's making_up.stet chooses, and address.stet reads and writes the address.
- ring/ has the choreography, the costumes and the scenery.
- poster/ has the title, the headlines and the encore, and paper.stet has the handwritten bill.
- lettering/ has the wood type and the grocer's hand, both drawn as SVG paths for this page.
- order_form.stet is the form, and double_press.stet guards its crosses.
- performance.stet holds the bill and the playhead, and autoplay.stet is the Play button. Both
  measure the scrolling through scrolling.stet.
- app.css has the poster's layouts and their breakpoints.
- page_tests/ has the tests that open the page, in a file for each subject.

test/ has the scripts that judge photographs and measure the layout, and test/lib has their helpers.
They're in JavaScript, since a page test can't read a screenshot's pixels or a font's size. They need
only Node and `chromium`, on the PATH or at CHROME_PATH.

Of Stet's parts, the page uses the look, icons and widgets/dialog. The bill doesn't use
extra/data_table, which is for sorting, filtering and selecting, since this is a drawing of a sheet of
paper whose lines are inked a stroke at a time, in order. Nor does the form use its grid, since a cell
cursor would only get in the way of three plain boxes to a line.
