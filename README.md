# Fold the Perfect Pastry

This is a puzzle for the browser. You fold, roll and trim a sheet of dough and fillings until a slice through it shows exactly the layers on the order card. Then you bake it, and watch it rise and open. There are fifteen orders in the book, a new special each day, and a test kitchen in which to make your own.

## Fill your first order

Run this in the project's folder, and open the address that it prints.

    stet run --watch

The first order is Three-Way Turnover. Its card asks for butter, chocolate and almond paste side by side, each wrapped in dough.

1. Drag the bare right half of the sheet over the left half. Or rest on the arrows beside the middle line, and press the one that the bench calls "Fold over the right 3 columns".
2. Look under "Inside your pastry", where every slice now says "Just right".
3. Press **Bake**. The page says "The perfect pastry!", and you earn three stars.
4. Press **Next order** to go on.

Later orders need two more kinds of move. To trim, choose **Trim** and pull a part away, or press its arrow. To make every stack twice as long, press **Roll**. Undo and hints are free, and the **?** button lists the keys.

Par is the fewest moves possible, and earns three stars. Up to two more moves earn two, and any more earn one.

## Make an order for a friend

1. Press **Make an order** to open the test kitchen.
2. Choose 2 beside "Long", and press the first square of row A once to put butter on it.
3. Fold over the left column. Slice A is chosen, and now has butter inside.
4. Type `Bun` as the name, and press **Finish the order**. The page says "Par is 1."
5. Press **Copy link**, and send it to a friend who can reach the page. It ends in `?sheet=db-d_d-d&slice=dbd&name=Bun&v=1`.

That's all you need to play. The rest is the fine print.

## The rules

### Moves and slices

- A fold turns what it lifts upside down, and loses no layer. If the flap is longer than what it covers, the rest lands on the bench.
- A roll stretches the sheet from left to right, and is refused while a filling lies on top. The bench is 12 squares long and dough can be rolled 3 times, or the layers could double for ever. The bench shows how many rolls are left, even when there's no room for one.
- A slice is one whole lettered row, from left to right, and the help, the usual advice and the list of slices say so. A column doesn't count.
- Touching layers of one kind count as one. A slice may match from either end, since a cut has two faces, but not upside down.
- Undo goes back up to 1,000 steps, and can take back Start over.
- A second press of the Roll button within half a second is taken for a double click. Of the shortcuts, only Undo and Redo repeat while they're held.

### Hints and scores

- A hint gives up after looking at about 20,000 sheets, or two moves further ahead than par. It then suggests Undo, which can bring three stars within reach again, though a longer way may exist. In a home-made order, hints never give up at the first sheet, or while you follow them from there.
- On a single square, the advice suggests only what can be done.
- A wrong pastry can be baked. It earns nothing, and goes back to the bench as it was.
- A score is saved as the pastry goes into the oven. From then on, the order's card shows the stars and the moves of its best score beside par, even for a special of another date. Only the book's orders count toward the total of stars.

### The test kitchen

- A first sheet is 2 to 5 squares long and 2 or 3 deep. Each square is plain dough, or has one filling on top. You can make up to five moves on it, and there's no Hint or Bake.
- Changing the size clears the moves, and keeps the squares that still fit.
- Changing a filling makes your moves again, at once and in order, and keeps the chosen row and the name. If a roll would now meet a filling on top, it's dropped with the moves after it. They don't come back, even if the square is made plain again.
- The bench says how many moves were dropped, and goes on saying so through further presses of squares. In a narrow or short window, the notice also lies over the kitchen card's instructions, or over its key if those are scrolled away, where it covers no button and moves no square. A screen reader is given only the bench's.
- Undo can't take back a change of size or of filling.
- If a move takes away the chosen row's letter, slice A is chosen until that row is back.
- The slice has to be one that the first sheet doesn't already have. You then get the order's card and its link, and you're told if par is fewer moves than you made. The layout and the moves stay. Closing the dialog while par is being worked out makes no order.

### Home-made orders and their names

- A home-made order is played like any other. Two are the same puzzle if they have the same first sheet and the same slice, read from either end. They then share a best score and a half-made pastry, and otherwise nothing. None shares with the book or a special.
- The order book lists each puzzle that was made or opened in this browser once, with the latest first. Reloading one, or going Back to it, counts as opening it. Removing one keeps its score, and its link still works.
- A name has up to 30 characters, counted as a reader would, so an emoji or an accented letter is one. A longer name is refused with the reason, and isn't cut short.
- Typing a name renames a listed puzzle, and so does opening a link. If you finish with a name that's blank or only spaces, a listed puzzle keeps its name, and any other becomes "Home-Made Pastry". The empty field suggests the name that it would get, and it's emptied again once the order is made.

### Addresses

- Each order has an address that keeps its puzzle for good. One with `order=` opens that order, whatever else it holds. The kitchen is at `?kitchen`.
- A home-made order's link holds the first sheet, the slice and the name, and never the moves or par. It ends with its version, so one that's cut short is no good.
- A link opens any order that the kitchen could have made, even if it has been edited. Otherwise the page says that it's no good, offers the book, and saves nothing.
- Par is worked out whenever a link is opened, which takes up to about two seconds on a desktop. The list shows the par that was found last time.

### Saving, and several tabs

- The browser keeps the best scores, the list of home-made orders, and each order's half-made pastry until it's served. Every tab shares them, and if two tabs work on one order, the later change is kept.
- When you come back to a pastry, or change a filling, Undo can take back each move, but Redo and anything before a Start over have gone.
- Each tab keeps its own first sheet, moves, chosen row and name in the kitchen, through a reload or a visit to an order, and no other tab changes them. A tab that the browser duplicates or restores comes with that tab's work.
- A tab that opens the kitchen for the first time starts from all the work of the tab that last changed any, even after the browser has been closed. Opening, reloading or a press that changes nothing isn't a change, but emptying the name as an order is made is.
- One entry that's damaged by hand makes all the scores unreadable, and the page opens as if there were none. The page never writes such an entry. At the next save, it copies the unread text in local storage from `scores` to `scores.unread`, or to `scores.unread.2` and so on if that's taken. The same goes for `drafts`, `home-made` and `kitchen`.

### Screens

- From 320 px wide up, the page fits the width, with every button whole.
- From 390 px, every arrow is at least 24 px across, and none overlaps another. Where the lines are too close for that, the arrows fan out, and a thread leads from each line to its pair.
- On a touch screen held either way, or in any window up to 640 px high, scrolling the page alone brings each slice into view. A refusal to finish an order is scrolled into view.
- Under a high-contrast theme, the layers keep their colors, and a hinted arrow or Roll is still lit.

## What's proved

These hold for every sheet. The claims are in site/src/rules, site/src/state/game.stet and site/src/app.stet.

- **Moves.** A fold, a trim and a roll each put every stack just where it should go, and a fold keeps as many layers of each kind. Any inner line can be folded or trimmed along. A roll is refused exactly when the rules say, and the reason given is true. No sheet breaks the limits on length and rolls, and only a roll changes its count of rolls.
- **Counting.** Each move adds one, and the moves that are counted always lead legally from the first sheet to the one on the bench, whatever was in storage.
- **Judging.** A pastry is accepted exactly when one of its slices matches, and the knife then goes through one that does. The ticks, the crosses and counts such as "2 wrong" or "3 too long" are right, going by the end that gives fewer crosses.
- **Scores.** Stars follow the rule for par. Recording a score keeps the better of the old and the new, and keeping a half-made pastry records exactly its moves. Neither those nor clearing a pastry changes another order's. The page records a score only for a pastry that has its order inside, under that order's id and with its count of moves, which assumes Stet's experimental model of pages.
- **Hints and par.** A hinted move begins a shortest way to fill the order, and the hint counts that way correctly. A hint says to bake exactly when a slice matches. A home-made order's hints never give up while you've made only the moves that they gave. A special or a home-made order can be filled in par, and in no fewer moves.
- **The kitchen.** It allows the usual moves, and refuses a sixth. Changing a filling changes only that square, and makes every move again, up to any roll that would now meet a filling. A slice is refused exactly when the first sheet has it, and otherwise its par is no more than the maker's moves.
- **Home-made orders.** A sheet and a slice make one exactly when the kitchen could lay out that sheet, and the slice takes from one to five moves. Two have the same id exactly when they're the same puzzle. The list has each id once, adding one puts it first, and adding or removing one leaves the others as they were.
- **Names.** A finished order is listed under the name that it's given. A blank one changes no valid name in the list, and makes an unlisted puzzle "Home-Made Pastry".

## What's only tested

The proofs cover the answers that the rules give, and that making a move on a sheet never panics. All of the following is only tested.

- Nothing else panics, and finding a hint, a par or a special comes to an end. Each of those searches checks, as it runs, that none of its moves is refused.
- Each of the book's orders can be filled in par and in no fewer moves, and hints give up only when they should. Both are compared with a plain version of the game that shares no code with it (site/src/rules/plain.tests).
- An address keeps its puzzle. The book, every special of 2027 and some links are held to fixed values.
- Links are read correctly, names are told to be blank or too long, the page opens only what the search accepted, and no home-made id is shared with the book or a special.
- Each button, drag and key does what it names, exactly once, even during an animation. That includes laying out a sheet, Undo, Redo and Start over, which row is cut when none matches, and which order comes next.
- The browser saves and gives back what it should, with several tabs, after Back, and over damaged text. Random sessions compare the game, changes of filling, tabs and names with models.
- Everything is drawn and worded as it should be, including the best score and the name on a card, the notice of dropped moves, and the rules for screens.

Stet's pages are experimental, and this one has only been tried in Chromium. Nobody has tried a real phone, a real screen reader, a duplicated tab or a window under 320 px high. The sounds are played in a test, but nobody has listened to them.

## The code

These two commands check everything. The second needs Chromium and Python.

    stet prove --thorough
    stet test --thorough --scripts

| In site/ | Holds |
|-|-|
| src/app.stet | The page, and what each address opens |
| src/rules/ | The game, as plain functions and their claims, with the lemmas in proofs/ |
| src/scene/ | The geometry of the pictures and of dragging, also as plain functions |
| src/state/ | The page's vars and all that's saved, and what changes them |
| src/views/ | The HTML and SVG, with their style sheets |
| src/kitchen_tests/ | The kitchen's page tests, by subject. Other tests lie beside their code |
| src/helpers.tests | The steps and questions that page tests share |
| test/ | Scripts that try the built page with slow links, Back and high contrast |

The page uses Stet's look, icons, dialog, tooltips, shortcuts and extra/undo. It leaves out toasts, since a refusal belongs beside the pastry until the sheet changes, and "Copied" beside its button, and a toast of dropped moves could cover the squares. It leaves out tabs, since Fold and Trim are tools and have no panels.
