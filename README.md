# Fold the Perfect Pastry

A puzzle for the browser. Fold, roll and trim a sheet of dough and fillings until a slice through it shows exactly the layers on the order card. Then bake it, and watch it rise and open.

There are fifteen orders in the book, a new special each day, and a test kitchen in which to make your own. It's written in Stet, whose pages are experimental, and it has only been tried in Chromium.

    stet run --watch                  # serves the page, and prints its address
    stet prove --thorough
    stet test --thorough --scripts    # needs Chromium and Python

## How to play

- **Fold** by dragging one side of the sheet over the other, or by pressing an arrow beside a line.
- **Trim** by choosing the knife and pulling a part away, or by pressing its arrow.
- **Roll** to make every stack twice as long.
- **Bake** when a slice under "Inside your pastry" is just right. A slice is one lettered row, from left to right.

Par is the fewest moves possible, and earns three stars. Up to two more moves earn two, and any more earn one. Undo and hints are free. Best scores are kept in the browser, and so is each order's half-made pastry. Each order has an address that you can send to a friend, and the **?** button lists the keys.

## The test kitchen

**Make an order** opens the kitchen, where you invent an order for a friend.

- Lay out a first sheet, 2 to 5 squares long and 2 or 3 deep. Each square is plain dough, or has one filling on top.
- Fold, trim and roll it, in up to five moves. There's no Hint or Bake.
- Press a square to change its filling, and your moves are made again on the new first sheet, at once and in the same order. The chosen row and the name stay. Changing the sheet's length or depth clears the moves.
- A filling still can't be rolled while it lies on top. If the new one would be, that roll is dropped with the moves after it, and you're told how many went. They don't come back, even if the square is made plain again.
- Choose a row that the first sheet doesn't already have, and give it a name of up to 30 characters. If you leave it blank, a puzzle that's in the list keeps its listed name, and any other becomes "Home-Made Pastry". The empty field suggests the name that it would get.
- You get the order's card and a link. Par is the fewest moves possible, and you're told if that's fewer than you made.

Each tab keeps its own first sheet, moves, chosen row and name, through a reload or a visit to an order, and nothing that's done in another tab changes them. A tab that opens the kitchen for the first time starts from the work that was last changed in any tab, all of it from that one tab, so the latest work outlasts closing the browser. Scores, half-made pastries and the list of home-made orders are shared by every tab.

The link holds the first sheet, the slice and the name, and never the moves or par. It keeps its puzzle for good. If the kitchen couldn't have made its order, the page says so and offers the book, and saves nothing.

A home-made order is played like any other. Its hints never give up at the first sheet, or while you follow them from there. Two are the same puzzle if they have the same first sheet and the same slice, read from either end. They then share a best score and a half-made pastry, and otherwise nothing. None shares with the book or a special, or counts toward the total.

The order book lists each puzzle that was made or opened in this browser, once, under its latest name, with the latest first. Removing one keeps its score, and its link still works. A typed name renames a puzzle, and so does opening a link. Finishing with a blank name never does.

## The rules

These are **proved**, for every sheet. The claims are in site/src/rules, and in site/src/state/game.stet for a change of filling.

**Moves**

- A fold puts each lifted stack, upside down, on the square that mirrors it across the line. The sheet has as many layers of each kind afterward as before.
- A trim leaves exactly the squares on the other side of its line, as they were. Any inner line can be folded or trimmed along, from either side.
- No sheet is longer than 12 squares, or has been rolled more than 3 times. Only a roll adds to the count of rolls, and no move lowers it.
- Rolling stretches every stack across two squares. It's refused exactly when a filling lies on top or it would break one of those two limits, and the reason given is true.
- The moves that are counted always lead legally from the order's first sheet to the one on the bench, whatever was in storage. Each move adds one.

**Judging and scores**

- A slice is accepted exactly when it has the order's stacks, read from one end or the other. Touching layers of one kind count as one, and every other layer counts.
- A stack gets a tick exactly when it's as ordered, with the order read from whichever end gives fewer crosses. "2 wrong" is the number of crosses, and "3 too long" or "1 too short" is the difference in length.
- A pastry is accepted exactly when one of its slices matches the order, and the knife then goes through one that does.
- Par or better earns three stars, up to two more moves earn two, and any more earn one. Recording a score keeps the better of the old and the new, and changes no other order's.
- Keeping a half-made pastry records exactly its moves. Keeping or clearing one never changes another order's.

**Hints and par**

- A hinted move begins a shortest way to fill the order from there, and the hint counts that way's moves correctly. A hint says to bake exactly when a slice matches.
- A home-made order's hints never give up at the start, or while you've made only the moves that they gave. Anywhere else, and in the book and the specials, it's only tested that a hint finds a move.
- A special or a home-made order can be filled in par, and in no fewer moves. For the book's fifteen orders, that's only tested.

**The kitchen and home-made orders**

- The kitchen allows the usual moves, and refuses a sixth.
- Changing a filling changes that square of the first sheet, and no other. The maker's moves are all made again, in order, unless a roll would now meet a filling on top. Then just that roll and the moves after it are dropped.
- A maker is told that the first sheet already has their slice exactly when it does. If the slice is accepted, its par is no more than the moves that they made.
- A sheet and a slice make a home-made order exactly when the kitchen could lay out that sheet, and the slice takes from one to five moves. Reading them from a link is only tested.
- Two home-made orders have the same id exactly when they have the same first sheet and the same slice, read from either end. Scores and half-made pastries are saved under that id.
- The list of home-made orders has each id once. Adding one puts it first, and adding or removing one leaves the others as they were.
- Listing a finished order with a blank name changes no valid name in the list, and a puzzle that wasn't listed becomes "Home-Made Pastry". One that's given a name is listed under it. Telling which names are blank, and which are valid, is only tested.

One more is proved of the whole page, in site/src/app.stet. It assumes Stet's experimental model of how pages run.

- A score is recorded only for a pastry that has its order inside, under that order's id, and with that pastry's count of moves.

**Where the proofs stop.** They cover the answers that the rules give. They don't cover which rule a button or a drag calls, what's drawn, or what the browser stores and gives back. Making a move on a sheet is proved never to panic. That the rest never panics, and that finding a hint, a par or a special comes to an end, is only tested. Each of those three checks, as it runs, that none of its moves is refused.

These are **only tested** too.

- Each order in the book can be filled in par and in no fewer moves. All fifteen go through the proved search, and through a plain version of the game that shares no code with it (rules/plain.tests).
- When a hint gives up. Tests follow the hints from the start of every order in the book, ask for one at the start of random specials, and compare them with the plain version after any two moves on two small ones.
- An address keeps its puzzle. The book, every special of 2027 and a few other dates are held to fixed values.
- Reading a home-made order's link and its name, and that the page opens only what the search accepted. Some links and an id are held to fixed values, one link is cut short at every place, and 60 random orders' pars are compared with the plain version. That no id is shared with the book or a special is tested too.
- Laying out a sheet, that the kitchen's work survives a reload, and that making or opening an order lists it and changes no score. Tests make orders by mouse, keyboard and touch. A script opens the slowest links in the built page, and checks that it shows that it's working and keeps answering (site/test/long_search.py).
- That each tab keeps its own work in the kitchen, and which work a new tab starts from. In six random sessions of 40 steps, three tabs work, reload, leave and close (state/tabs.tests). A script checks that Back brings up the tab's latest work (site/test/going_back.py).
- That the field's suggestion, the card and the link have the name that's listed. Four random sessions finish orders while another tab opens, removes and renames them (views/naming.tests).
- Which square a press changes and which filling it gives, and what the page does with the moves that were made again: showing and saving them, Undo, and the notice of any that were dropped. Six random sessions of 40 steps compare the kitchen with the plain version (views/kitchen.tests). Other tests check that the chosen row, the name and the focus stay, and that no order, score or half-made pastry changes.
- That the arrows are in the picture and apart, on sheets of every length and depth, and are 24 px across on a phone 390 px wide.
- That the page fits, with every button whole and apart: nine screens at 18 widths from 320 px, on a touch screen (views/phone.tests).
- That every slice can be reached on a phone, and that the notice of dropped moves is in sight and out of the way, on four screens both ways up and a few more sideways (views/phone.tests).
- Which sheet Undo, Redo and Start over bring back, that a half-made pastry is saved and comes back, and that a score that's earned is saved, kept and added to the total. Eight random sessions of 50 steps compare the page with a model after every step (state/game.tests), and other tests save from two tabs, or over damaged text.
- That an order card shows its own order's best score, and agrees with the book. The random sessions read the card too, and other tests cover specials, old scores and a phone's screen (views/order_card.tests).
- Which row is cut when none matches, and which order comes next.
- That each button, drag and key makes the move that it names, and that an interrupted drag makes none. A double click or a held key makes one move, and a button or a shortcut does the same during a move's animation as after it.
- Everything that's drawn or put into words. Tests read back the diagrams, their ticks and crosses, the stacks on the bench and the baked faces, and check that each animation ends where the rules put the layers. A script checks that a high-contrast theme, light or dark, hides no layer, and that a hint still lights its arrow or Roll (site/test/high_contrast.py).

The sounds are played in a test, but nobody has listened to them.

## Where the brief was silent

- A slice is one whole row, from left to right, and rolling stretches the sheet in that direction. A cut from back to front doesn't count, even if a column matches the order. "How to play" says so, and the usual advice and the label on "Inside your pastry" give the way of the cut.
- A cut has two faces that mirror each other, so either may match the order. Upside down doesn't count.
- A flap may be longer than what it covers. The rest lands on the bench, upside down.
- The bench is 12 squares long, and dough can be rolled 3 times. Without a limit, the layers could double for ever.
- The bench shows how many rolls are left, even when there's no room for one. On a single square, the advice suggests only what can be done.
- From 320 px wide up, the page fits the width, with every button whole.
- Arrows of 24 px are promised only from 390 px. On a phone that wide, every arrow is at least 24 px across, and none overlaps another. Where the lines are too close for that, the arrows fan out, and a thread leads from each line to its pair.
- On a touch screen held either way, or in any window up to 640 px high, scrolling the page alone brings each slice into view, in the kitchen and in an order. A refusal to finish an order is scrolled into view.
- On a phone, or in any narrow or short window, the notice of dropped moves is on the kitchen's card as well as the bench. It lies over the card's instructions, or over its key if those have been scrolled away, so it's in sight at once, covers no button and moves no square. A screen reader is given only the bench's. The notice stays through further presses of squares, so that a double press can't hide it.
- A wrong pastry can be baked. It earns nothing, and goes back to the bench as it was.
- A second press of the Roll button within half a second is taken for a double click. Of the shortcuts, only Undo and Redo repeat while they're held.
- Undo goes back up to 1,000 steps, and can take back Start over.
- A pastry is kept until it's served. When you come back to it, Undo can take back each of its moves, but Redo and anything before a Start over have gone. If two tabs work on one order, the later change is the one that's kept.
- Once an order has been served, its card shows the stars and the moves of its best score, as well as par. That goes for the book's orders and for a special of any date, but only the book's count toward the total of stars. The card changes as soon as the pastry goes into the oven, which is when its score is saved.
- A hint gives up after looking at about 20,000 sheets, or two moves further ahead than par. It then suggests Undo, though a longer way may exist, since going back can bring three stars within reach again. In a home-made order, that happens only once you've left the hints' way.
- The kitchen is at `?kitchen`. A home-made order's link is like `?sheet=db-d_d-d&slice=dbd&name=Bun&v=1`, and ends with its version, so one that's cut short is no good. A link that's edited into another order that the kitchen could make opens that order. An address with `order=` in it means what it always did.
- Par is worked out again whenever a link is opened, which takes up to about two seconds on a desktop. The list shows the par that was found last time.
- A name's characters are counted as a reader would, so an emoji or an accented letter is one. A longer name is refused, with the reason, and isn't cut short. A name of only spaces is blank. The field is emptied once the order is made, and the layout and the moves stay.
- Undo can't take back a change of filling or of size. After a change of filling, it takes back each move that was made again, but Redo and anything before a Start over have gone. A resized sheet keeps the squares that still fit. If a move takes away the chosen row's letter, slice A is chosen, until that move is undone or dropped.
- Opening the kitchen, reloading it, or a press that changes nothing doesn't make a tab's work the latest. Emptying the name as an order is made does. A tab that the browser duplicates or restores comes with that tab's work.
- Closing the dialog while par is being worked out makes no order. Reloading a home-made order, or going Back to it, counts as opening it, so it's listed again.
- Under a high-contrast theme, the layers keep their colors, and a hinted arrow or Roll is still lit.
- One entry that's damaged by hand makes all the saved scores unreadable, and the page then opens as if there were none. The same goes for half-made pastries, the list of home-made orders and the kitchen's work. The page never writes such an entry. At the next save, the unread text is copied within the browser's local storage, from `scores` to `scores.unread`, or from `drafts` to `drafts.unread`, and likewise for `home-made` and `kitchen`. If that key is taken, a later text goes under `scores.unread.2` or `drafts.unread.2`, and so on.

## The code

| In site/src | Holds |
|-|-|
| rules/ | The game, as plain functions and their claims |
| rules/proofs/ | The lemmas that show that the search's way works, and is the shortest, that ids tell puzzles apart, and that a new filling can only stop a roll |
| scene/ | The geometry of the pictures and of dragging, also as plain functions |
| state/ | The page's vars, and what changes them |
| views/ | The HTML and SVG, with their style sheets |

The page uses Stet's look, icons, dialog, tooltips, shortcuts and extra/undo. It leaves out toasts, since a refusal belongs beside the pastry until the sheet changes, and "Copied" beside its button, and a toast of dropped moves could cover the squares. It leaves out tabs, since Fold and Trim are tools and have no panels.
