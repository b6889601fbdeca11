# Reviews

## 2027-01-08, of commit 991624b

**No bug found.** Four gaps are listed below for the owner.

### What was tried

All of it was on the built page, in Chromium, with real mouse, key and touch events.

- 25 random kitchen sessions of 25 steps (moves, fillings, Undo and reloads), against a model written for this review. Every sheet and every par agreed, and each order's link was then served in par by its hints. So was the whole book, for 45 stars.
- Double clicks on every arrow of two orders and double taps on every arrow of one, with and without reduced motion. Double clicks on the oven's buttons and on Finish the order, a held Enter, and drags that end off the bench or are cut short by Bake.
- Names with `&`, `%`, `#`, control characters, 30 family emoji or 31 letters, and one typed through an input method. Links that are damaged or have a slice of 5,000 stacks, and specials for the years 0 and 9999 and for a day that doesn't exist.
- Two tabs, Back, full storage, a damaged score, a slice 16 layers tall, and windows from 390 to 1366 px wide.

### For the owner to decide

Sheets are written as in TICKET.md.

1. **One press of a square can still lose moves for good.** Lay out `db d d / d d d / d d d`, fold over the left column, roll, fold over the back row, and fold over the right column. Press row A's square 3. Three of the four moves go. Neither Undo, Redo nor pressing the square round to plain dough brings them back. README.md has this as its open question. The kitchen's card promises "your moves are made again", with no exception.
2. **On a phone, the notice of that loss can be off the screen.** Do the same in a window of 390 by 664 px, scrolled to the top to reach the squares. The notice begins at 692 px. The count of moves and the bench change, but no reason is in sight. Pressing Undo clears the notice.
3. **Two kitchen tabs overwrite each other's work, without warning.** In one, lay out `db dc d / da d dc`, fold over the left column, and type `Twist`. Open the kitchen in a second, and there choose 4 long, choose slice B, and type `Other`. The first tab still shows its own sheet and its move, but now with slice B and `Other`. Reloading it gives `db dc d d / da d dc d`, with 0 moves and nothing to undo. TICKET.md says that a reload shows what was there before it, and doesn't mention tabs. README.md says that the later change wins for two tabs on one order, and doesn't say so of the kitchen.
4. **A slip on a size loses fillings as well as moves.** Lay out `db dc d / da d dc`, fold over the left column, choose 2 long, and then 3 long again. The sheet is `db dc d / da d d`, with nothing to undo. README.md allows this, and the card warns only of the moves.

## 2027-01-08, of commit 253813e

**One small bug found,** in the kitchen on a phone that's held sideways. No lost score or pastry, wrong verdict or panic was seen. The four gaps above are still open, and two more are listed below.

### The bug

**On a phone held sideways, refusing a slice hides every slice that could be chosen in its place.**

- **Input.** Open the kitchen in a touch window of 844 by 390 px, with nothing saved. Lay out `d d d / db dc da / d d d`, and fold over the front row. The rows are `d d d / dbd dcd dad`. Slice A is chosen, and slice B is scrolled out of sight. Press Finish the order.
- **The right answer.** Slice A is refused, and the maker can then see and choose slice B. README.md tells them to "choose a row that the first sheet doesn't already have", and that works at 390 by 844 px and at 667 by 375 px.
- **What it did.** The refusal appears, and "Choose the slice" disappears with all its rows. The list is left 6 px high, of the 127 px that it needs, and scrolling the page doesn't bring it back. Nothing says that slice B exists. It's the same at 915 by 412 px and at 932 by 430 px. No work is lost: turning the phone upright, or typing in the name's field, shows the list again.

### For the owner to decide

5. **Finishing an order again, to see its link, loses its name.** Lay out `db dc da / d d d`, fold over the back row, type `Twist`, and finish the order. Close its card, and press Finish the order again. The new link and the entry in the order book's list now say `Home-Made Pastry`, with no warning. README.md allows this, since the field is emptied and the latest name wins. But that button is the only way back to Copy link.
6. **The page is too wide for a phone under 362 px.** At 320 by 568 px, How to play is all but off the right edge of the screen. README.md only speaks of phones 390 px wide.

### What was tried

All of it was on the built page, in Chromium, and on what the review above left out.

- Random play on all fifteen orders, by mouse and by touch: 317 drags, arrows and rolls, with visits to another order and Back, and then a bake. Every sheet and every verdict agreed with a model written for this review.
- 60 specials, from today to June 2028. Each had par 4 by the model's own search, and was served in par by its hints.
- A hint after each of the 160 first moves of seven hard orders in the book and the hardest home-made one. None gave up while par was within reach, and each count of up to five moves agreed with the model. Hints that gave up on larger sheets took under a second.
- Today's special in seven locales and time zones, from UTC-12 to UTC+14, with Thai, Persian and Japanese calendars.
- Shortcuts with Caps Lock, with Russian and German keyboards, and while the order book or a new order's card is open. On the Russian one, Undo worked and the R key did nothing.
- Double clicks and taps on every ticket in the book, and on the Close of the book and of a new order's card. None reached the page behind.
- Making and serving an order with storage blocked, making and opening one after the server has gone, and Back and Forward with its card open.
- Short laptop windows, phones held sideways, dark mode, a card 25 layers tall, and baking a stack of 129 layers.
