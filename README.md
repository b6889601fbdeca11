# Fold the Perfect Pastry

A puzzle for the browser. Fold, roll and trim a sheet of dough and fillings until a slice through it shows exactly the layers on the order card. Then bake it, and watch it rise and open.

There are fifteen orders in the book, and a new special each day. It's written in Stet, whose pages are experimental, and it has only been tried in Chromium.

    stet run --watch                  # serves the page, and prints its address
    stet prove --thorough
    stet test --thorough --scripts    # some tests need Chromium

## How to play

- **Fold** by dragging one side of the sheet over the other, or by pressing an arrow beside a line.
- **Trim** by choosing the knife and pulling a part away, or by pressing its arrow.
- **Roll** to make every stack twice as long.
- **Bake** when a slice under "Inside your pastry" is just right.

Par is the fewest moves possible, and earns three stars. Up to two more moves earn two, and any more earn one. Undo and hints are free. Best scores are kept in the browser, but a half-made pastry isn't. Each order has an address that you can send to a friend, and the **?** button lists the keys.

## The rules

These are **proved**, for every sheet, by the claims in site/src/rules.

- A fold puts each lifted stack, upside down, on the square that mirrors it across the line. The sheet has as many layers of each kind afterward as before. Any inner line can be folded, from either side.
- Rolling stretches every stack across two squares. It's refused while any filling lies on top, and otherwise only at the two limits below.
- A trim leaves exactly the squares on the other side of its line, as they were.
- A slice is accepted exactly when it has the order's stacks, read from one end or the other. Touching layers of one kind count as one, and every other layer counts.
- If any slice matches the order, the row that's picked for the knife is one that does.
- Three stars are given exactly when the moves are within par, and recording a score never makes a best score worse.

These are **only tested**.

- Each order in the book can be filled in par and in no fewer moves, and the hints lead there. The same is tested of the specials' par, on generated dates.
- Counting the moves and the rolls, undo, and saving the scores.
- That each button, drag and key makes the move that it names, and that an interrupted drag makes none.
- Everything that's drawn. Tests read back the diagrams, the stacks on the bench and the baked faces, and check that each animation ends where the rules put the layers.

The sounds are played in a test, but nobody has listened to them.

## Where the brief was silent

- A slice is one whole row, from left to right, and rolling stretches the sheet in that direction.
- A cut has two faces that mirror each other, so either may match the order. Upside down doesn't count.
- A flap may be longer than what it covers. The rest lands on the bench, upside down.
- The bench is 12 squares long, and dough can be rolled 3 times. Without a limit, the layers could double for ever.
- A wrong pastry can be baked. It earns nothing, and goes back to the bench as it was.
- A hint gives up after looking at about 20,000 sheets, or two moves further ahead than par. It then suggests Undo, though a longer way may exist.

## The code

| In site/src | Holds |
|-|-|
| rules/ | The game, as plain functions and their claims |
| scene/ | The geometry of the pictures and of dragging, also as plain functions |
| state/ | The page's vars, and what changes them |
| views/ | The HTML and SVG, with their style sheets |

The page uses Stet's look, icons, dialog, tooltips, shortcuts and extra/undo. It leaves out toasts, since a refusal belongs beside the pastry until the sheet changes, and tabs, since Fold and Trim are tools and have no panels.
