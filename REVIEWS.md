# Reviews

## 2027-01-08, of c8264a0

I found two small bugs, and no wrong sum. All of it was tried on the released page, in Chromium.

**Tried**

- 32 random orders, ticked and unticked, and 8 seeds, at three sizes. Each bill came to £1 with the
  visitor's lines as ordered, and no ticked one had meat or fish added. At 2,400 pauses, going down
  and coming back, the coins, the inked prices, the total and the board agreed, and nobody moved.
- About forty addresses: the largest and smallest seeds, broken encoding, huge prices, odd names and
  other values for `meat`. On the form: odd spaces, digits and letters, double clicks, and a tick
  that's refused by one penny and then accepted.
- Reload, Back and Forward, also with the form open. Turning a phone with the form open. Play to the
  end. Pictures of the title, the form, the show and the encore, from 280x480 up.

**Bugs, worst first**

1. **An unreadable order with a plain `&` is cut short in the address.**
   - Input: open `?order=goose.2.6_boots%20&%20laces.9.9_hat.1.0&meat=no`. That's what a browser
     sends if someone types "boots & laces" into the address.
   - Right: the notice and a seed's bill, with the order left as it was. README.md says that an
     unreadable order "stays in the address, where it can be mended".
   - Seen: the notice, but the address becomes `?order=goose.2.6_boots%20&meat=no&seed=2015`. The
     laces, their price and the hat are gone, and Back leaves the page. If the address already has a
     `seed`, it's kept whole.
2. **Play covers figures on the bill at the foot of the poster.**
   - Input: `?seed=1` at 480x320. Scroll on past the show, until the top of the whole bill is at the
     top of the window.
   - Right: every figure is clear. README.md says that at this size "no button, headline or stamp
     covers a coin or a figure".
   - Seen: Play hides the treacle's 7d and the coffee's pence. The whole pence column passes under it,
     so scrolling on uncovers those and hides others. It was clear at 520x320 and on upright phones.

**For the owner to decide**

- **Some good orders can't be ticked.** This is README.md's open question, and the ticket gives no
  such limit. It can happen to an old receipt, and not just to lines at 1d: tea 6d, butter 7d,
  cheese 4d, eggs 6d, coffee 5d, cocoa 4d, biscuits 3d, peaches 6d, honey 6d and oatmeal 3d. The
  visitor has to add 1s 3d to their real prices, or untick the box.
- **Adding `&meat=no` to such an order's link brings meat.** That receipt's link then showed seed
  558, with bacon, salmon, ham and sardines. The notice says only that the order "couldn't be read",
  and the form opens blank and unticked, so nothing tells the visitor that the tick was the trouble.
- **Should Back keep the show's place across a resize?** At 800x390, go to the encore of
  `?order=goose.12.6_pudding.3.9_tea.2.8&meat=no`, press **Another bill**, turn to 390x800, and go
  Back. The bill is right, but the show is at 19s 11d and not at the encore.
