# Reviews

The five bugs below have since been fixed, and the owner's answers are rules in README.md.

## 2027-01-08, of c8264a0

I found two small bugs, and no wrong sum. All of it was tried on the released page, in Chromium.

**Tried**

- 32 random orders, ticked and unticked, and 8 seeds, at three sizes. Each bill came to £1 with the
  visitor's lines as ordered, and no ticked one had meat or fish added. At 2,400 pauses, going down
  and coming back, the coins, the inked prices, the total and the board agreed, and nobody moved.
- About forty addresses: the largest and smallest seeds, broken encoding, huge prices, odd names and
  other values for `meat`. On the form: odd spaces, digits and letters, double clicks, and a tick
  that's refused by one penny and then accepted.
- Reload, Back and Forward, also with the form open. Turning a phone with the form open. Play to the
  end. Pictures of the title, the form, the show and the encore, from 280x480 up.

**Bugs, worst first**

1. **An unreadable order with a plain `&` is cut short in the address.**
   - Input: open `?order=goose.2.6_boots%20&%20laces.9.9_hat.1.0&meat=no`. That's what a browser
     sends if someone types "boots & laces" into the address.
   - Right: the notice and a seed's bill, with the order left as it was. README.md says that an
     unreadable order "stays in the address, where it can be mended".
   - Seen: the notice, but the address becomes `?order=goose.2.6_boots%20&meat=no&seed=2015`. The
     laces, their price and the hat are gone, and Back leaves the page. If the address already has a
     `seed`, it's kept whole.
2. **Play covers figures on the bill at the foot of the poster.**
   - Input: `?seed=1` at 480x320. Scroll on past the show, until the top of the whole bill is at the
     top of the window.
   - Right: every figure is clear. README.md says that at this size "no button, headline or stamp
     covers a coin or a figure".
   - Seen: Play hides the treacle's 7d and the coffee's pence. The whole pence column passes under it,
     so scrolling on uncovers those and hides others. It was clear at 520x320 and on upright phones.

**For the owner to decide**

- **Some good orders can't be ticked.** This is README.md's open question, and the ticket gives no
  such limit. It can happen to an old receipt, and not just to lines at 1d: tea 6d, butter 7d,
  cheese 4d, eggs 6d, coffee 5d, cocoa 4d, biscuits 3d, peaches 6d, honey 6d and oatmeal 3d. The
  visitor has to add 1s 3d to their real prices, or untick the box.
- **Adding `&meat=no` to such an order's link brings meat.** That receipt's link then showed seed
  558, with bacon, salmon, ham and sardines. The notice says only that the order "couldn't be read",
  and the form opens blank and unticked, so nothing tells the visitor that the tick was the trouble.
- **Should Back keep the show's place across a resize?** At 800x390, go to the encore of
  `?order=goose.12.6_pudding.3.9_tea.2.8&meat=no`, press **Another bill**, turn to 390x800, and go
  Back. The bill is right, but the show is at 19s 11d and not at the encore.

## 2027-01-08, of 9462cd7

A second look, where the review above didn't go. I found three more bugs, and no wrong sum. The code
is the same, so the two above are still open. All of it was tried on the released page, in Chromium.

**Tried**

- An order of every total from 1d to 19s 11d, in up to ten lines that each name a ware, ticked and
  unticked. All 478 bills came to £1 and kept Mrs Pym's rules. None had its tick refused.
- Wheeling to and fro in mid-glide, through a seed and two orders of 18s or more. At 36 pauses, each
  shape was where it is when the same place is reached in a fresh window.
- Play from the keyboard, with Back, after leaving the page and returning, pinched, and at browser
  zooms from 25% to 300%. Printing in mid-show. Serving the page from a folder. Addresses with
  fragments, repeated or stray parameters, and names such as "constructor".
- On the form: removing and adding lines twice over, undo, the same order twice, and many faults at
  once in the smallest windows.
- The layout at 59 sizes up to 3440x1440 and 2160x3840, at 19 of them with larger browser fonts, and
  the headlines of seeds 1 to 40 at eleven sizes.

**Bugs, worst first**

1. **A double click on a line's ✕ can remove the next line too.**
   - Input: at 1280x800, write ten lines, beginning with tea at 2s 8d and jam at 9d, and double-click
     line 1's ✕. Or on a touch screen of 844x390, open `?order=goose.12.6_pudding.3.9_tea.2.8`, press
     **Change my bill**, and tap line 1's ✕ twice, 150 ms apart.
   - Right: only the line that was aimed at goes. That's what a double click does with three to nine
     lines at 1280x800.
   - Seen: the jam goes with the tea, and the pudding with the goose. Nothing says so, and Ctrl+Z
     doesn't bring a line back. On a new order, what was typed there is lost. It also happened with
     six lines at 390x800, seven or eight at 1366x650, and ten at 1920x1080.
2. **The next placard covers a ware's price and boast.**
   - Input: `?seed=17` at 844x390, a phone on its side. Scroll to the soap, the sixth line.
   - Right: the headline can be read while its ware is in the ring, as it can at 1280x800.
   - Seen: "Twelve pence make one shilling!" lies over the "Elevenpence" ribbon and the whole boast
     for all of the soap's act. They come out only late in the tumble, once "Uncatchable soap" has
     left the window. At 1920x950 the placard cuts through the boast's first line and hides its second.
     Of seeds 1 to 40, a headline runs into the next in 22 at 844x390, in 37 at 932x380, and in 4 at
     1920x950. None did at 1280x800, 390x664 or 280x480.
3. **With a larger browser font, a narrow window scrolls sideways.**
   - Input: set the browser's font size to 24 px ("Very large"), and open `?seed=1` at 320x568.
   - Right: README.md says that "no window that's at least 280 px wide scrolls sideways".
   - Seen: the page is 334 px wide, and scrolls sideways by 29 px in a desktop window. The encore's
     **Write your own bill** runs off both edges. It's too wide at 280x480 with 20 px ("Large") too.
     Also with 24 px, at 1024x768, Play covers the end of that button at the title.

**For the owner to decide**

- **Should the form stay where it is when a line is removed?** At 390x800 with ten lines, removing
  line 1 scrolls the form to its foot, where the focus goes to **Add a line**. The visitor can't see
  what went, and has to scroll back up to remove another.
