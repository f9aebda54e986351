# Mind the Handles

A puzzle for the browser. A potter has one mug left over, and a kiln shelf that looks full. Twist the mugs, whose handles turn and shove their neighbors, until two free cells are side by side. Then add the last mug, and watch the shelf fire into bright glazes.

There are eighteen shelves, and a new one each day. It's written in Stet, whose pages are experimental, and it has only been tried in Chromium.

    stet run --watch    # serves it at http://127.0.0.1:8080, and needs Node 22.15 or later
    stet test           # runs the tests, some of them in Chromium
    stet prove          # proves the claims
    stet release        # writes the site to site/dist

## Playing

Drag a mug round to twist it, or pick it and press an arrow. Pointing at an arrow on the shelf shows what it would do. On a keyboard, Tab picks a mug, ← and → twist it, Z undoes, H gives a hint, R restarts and F fires.

Par is the fewest twists that make room. Matching it without a hint earns three stars, coming within two earns two, and any firing earns one. Jams and undone twists aren't counted. The browser keeps your best stars, but not a shelf that's half played. A visit starts at the first shelf that you haven't fired.

## The rules

The brief gives these:

- No two bodies or handles are ever in the same cell.
- A twist swings a handle a sixth of the way round. It turns any handle that it meets, and shoves bodies in a line.
- A twist that would push a mug off the shelf, or move one in two ways, is refused whole, and the page marks the mug that caused the jam.

Where the brief is silent, these were decided:

- A handle can't hang over the edge. That counts as going off the shelf.
- Handles that meet turn opposite ways, like gears. If they lie side by side, they turn the same way.
- A shoved mug slides one cell, along the line that the handle traveled. It shoves a mug whose body it meets, or whose handle it meets end on. It turns any other handle that it meets.
- A twist is also refused if two moving mugs would end up in one cell.
- The marked mug is the one that would fall, be moved in two ways or land on another. If there are several, it's the first that's found.

## What's proved

These hold for every shelf and twist, provided that the call returns. That the code always ends, and never panics, isn't proved.

- Every body and handle is on the shelf, and no two share a cell. For two mugs that both move, this rests on a check that's made on every twist, and which refuses it.
- A refused twist changes nothing and costs nothing. Any other adds one to the count, and no twist adds or loses a mug.
- In a twist that's made, the chosen mug turns one step the chosen way. Every mug that's in the way moves as it's pushed, and no mug moves unless it's pushed.
- A twist is only refused for a reason: the mug that's blamed would leave the shelf, move in two ways or land on another.
- A swinging handle shoves a body along its own line, and turns a handle that it meets. A sliding mug shoves a body the same way. Which way a handle turns is only tested.
- The last mug can be added exactly when there's room for it, and only once.
- Three stars are given exactly when the count is within par and no hint is recorded. Recording a result never lowers the stars on any shelf.

## What's only tested

- The way that a handle turns, against torques worked out in the plane, for every way that two mugs can meet.
- The solver, which gives hints and par, against a search of every run of twists on small random shelves. It gives up after 5,000 arrangements, and the hint then says so.
- That each of the eighteen shelves, and sixty days of daily ones, starts with no room and opens in just its par.
- Undo, the one- and two-star results, and saving.
- All that the page draws and says, including the mark on a jammed mug, and its mouse, touch and keys. One test plays all eighteen shelves by their hints.

The sound is run in a test, but nothing checks how it sounds.

## The code

| In site/src | What it has |
|-|-|
| rules/ | The game, with no vars or views. Start with mug.stet, shelf.stet and chain.stet |
| game.stet, drag.stet, keys.stet, firing.stet, saved.stet | The page's state, and what changes it |
| geometry.stet, glazes.stet, sound.stet | Places, colors and sounds |
| views/ | The markup, with each file's styles beside it |

The page uses Stet's look, icons, dialog, shortcuts and undo. It leaves out toasts, because a jam's message has to stay for as long as its mark does, and tooltips, because its few buttons without words have familiar icons.
