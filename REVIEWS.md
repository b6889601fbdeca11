# Reviews

## 2027-01-08, of commit 991624b

**No bug found.** Four gaps are listed below for the owner.

### What was tried

All of it was on the built page, in Chromium, with real mouse, key and touch events.

- 25 random kitchen sessions of 25 steps (moves, fillings, Undo and reloads), against a model written for this review. Every sheet and every par agreed, and each order's link was then served in par by its hints. So was the whole book, for 45 stars.
- Double clicks on every arrow of two orders and double taps on every arrow of one, with and without reduced motion. Double clicks on the oven's buttons and on Finish the order, a held Enter, and drags that end off the bench or are cut short by Bake.
- Names with `&`, `%`, `#`, control characters, 30 family emoji or 31 letters, and one typed through an input method. Links that are damaged or have a slice of 5,000 stacks, and specials for the years 0 and 9999 and for a day that doesn't exist.
- Two tabs, Back, full storage, a damaged score, a slice 16 layers tall, and windows from 390 to 1366 px wide.

### For the owner to decide

Sheets are written as in TICKET.md.

1. **One press of a square can still lose moves for good.** Lay out `db d d / d d d / d d d`, fold over the left column, roll, fold over the back row, and fold over the right column. Press row A's square 3. Three of the four moves go. Neither Undo, Redo nor pressing the square round to plain dough brings them back. README.md has this as its open question. The kitchen's card promises "your moves are made again", with no exception.
2. **On a phone, the notice of that loss can be off the screen.** Do the same in a window of 390 by 664 px, scrolled to the top to reach the squares. The notice begins at 692 px. The count of moves and the bench change, but no reason is in sight. Pressing Undo clears the notice.
3. **Two kitchen tabs overwrite each other's work, without warning.** In one, lay out `db dc d / da d dc`, fold over the left column, and type `Twist`. Open the kitchen in a second, and there choose 4 long, choose slice B, and type `Other`. The first tab still shows its own sheet and its move, but now with slice B and `Other`. Reloading it gives `db dc d d / da d dc d`, with 0 moves and nothing to undo. TICKET.md says that a reload shows what was there before it, and doesn't mention tabs. README.md says that the later change wins for two tabs on one order, and doesn't say so of the kitchen.
4. **A slip on a size loses fillings as well as moves.** Lay out `db dc d / da d dc`, fold over the left column, choose 2 long, and then 3 long again. The sheet is `db dc d / da d d`, with nothing to undo. README.md allows this, and the card warns only of the moves.
