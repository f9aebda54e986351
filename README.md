# Mind the Handles

Mind the Handles is a puzzle that you play in a browser. A potter has one mug left over, and a kiln shelf that looks full. You twist the mugs, whose handles turn and shove their neighbors, until two free cells are side by side. Then you add the last mug, and watch the shelf fire into bright glazes.

There are eighteen shelves, a new one each day, and a workshop in which to pack your own and send it to a friend. The game is written in Stet, whose pages are experimental, and it has only been tried in Chromium.

## Play a shelf

You need Stet, and Node 22.15 or later. Start the game from this folder:

    stet run --watch

Open http://127.0.0.1:8080. A first visit shows shelf 1, which is drawn on the left here. An arrow is a mug's body, and points to its handle, `+`. A dot is a free cell.

     + → +          + → +
    ↗ . + ←        ↗ . . ↙
     + ← .          + ← +

1. Click the mug at the right end of the middle row.
2. Press the ← key. Its handle swings down, as on the right, and the page says "There's room for one more!"
3. Press "Add it and fire". About five seconds later you see three stars, and "You made room in 1 twist, and it can't be done in fewer."

These commands check the game and ship it:

    stet prove              # proves the claims
    stet test --scripts     # runs the tests, some of them in Chromium
    stet release            # writes the site to site/dist

## How far it's checked

**The puzzle itself is proved,** for every shelf and twist. No two mugs ever overlap, mugs move only as they're pushed, and a jam blames a mug that's at fault. Any way to make room that the search finds is a shortest one, the stars follow from the twists, the hint and the par, and a shelf's code gives back the same shelf.

**The page around it is only tested.** That covers all that you see and press, what the browser keeps, and that the page asks the rules about the right shelf. So are the numbered shelves' pars, and that a hint is found at all.

The details follow the rules, under [What's proved](#whats-proved) and [What's only tested](#whats-only-tested).

## The rules

### Twists

No two bodies or handles are ever in the same cell, and none hangs over the shelf's edge. A hole's rim is an edge like any other.

- A twist swings a handle a sixth of the way round. It turns any handle that it meets, and shoves bodies in a line.
- Handles that meet turn opposite ways, like gears. If they lie side by side, they turn the same way.
- A shoved mug slides one cell, along the line that the handle traveled. It shoves a mug whose body it meets, or whose handle it meets end on. It turns any other handle that it meets.
- A twist jams, and is refused whole, if a mug would go off the shelf, move in two ways or land on another. The page marks that mug, or the first that's found if there are several.
- A jam over the edge shows the side that the mug's body would cross. If the body would stay on, it shows the side that the handle would hang over, and the words blame the handle.

### Controls and stars

- Drag a mug round to twist it, or pick it and press an arrow. Pointing at an arrow on the shelf shows what it would do.
- A tap on any part of a mug picks it, unless an arrow takes the press. An arrow reaches a little beyond its face.
- A press, by finger or the mouse's main button, is no drag unless it goes more than 14 CSS pixels from where it began. A drag is one twist, however far it goes, and springs back if it's under 27 degrees.
- On a keyboard, Tab picks a mug, ← and → twist it, Z undoes, H gives a hint, R restarts and F fires.
- Par is the fewest twists that make room. Matching it without a hint earns three stars, coming within two earns two, and any firing earns one. Jams and undone twists aren't counted.
- Undo goes back up to 1,000 twists. It doesn't take back a hint, but Restart does, and Restart has no Undo. Being told of a dead end costs nothing.
- The search behind hints and pars gives up after 5,000 arrangements.

A screen reader is told the number of the mug that a jam marks or a hint rings, and the row and column of each mug's body and each free cell. Rows count from 1 at the shelf's top. Columns count half cells from 1 at its leftmost cell, so neighbors in a row are two apart.

### The dresser and the daily shelves

You choose a shelf from the dresser, which marks those that have twists kept. Choosing one resumes it, even if it's the open one.

- The dresser has six days, and Today is the player's own date. A date's shelf is the same for everyone, and never changes, since stars and rounds are saved by date.
- When the date changes, an open dresser's days move on, each with its own stars and kept twists. That happens as soon as you come back to the tab, and within a minute if it's in view. A daily round that's in the kiln goes on, and its stars go to its own date.
- The dresser lists each handmade shelf that was opened for play, last added first, and leaves them out of its totals. Opening one again doesn't move it.
- Remove drops a handmade shelf and its round, with no Undo, and keeps its stars for when it's opened again. Removing the open one opens the first unfired shelf.

### The workshop

The workshop starts as an empty hexagon of 37 cells. Choose a tool, and press a cell:

- **Set or turn** sets a mug on a free cell, with its handle in the first free neighbor, clockwise from the right. On a mug's body or handle, it turns the handle clockwise to the next free neighbor, and pushes nothing.
- **Take off** takes a mug off, by its body or its handle.
- **Cut or mend** cuts away a free cell, or puts one back.

"Pack the rest" adds mugs at random until there's no room, and Clear goes back to the empty hexagon. Clear and Undo leave the draft's name alone, except that undoing "Edit a copy" brings back the name that it replaced.

After each edit the workshop gives the par, or says that there's room already, that there's no way to make room, or that a hint would give up. An edit that can't be made changes nothing, and its reason is shown beside those words. Only a shelf with a par offers "Play it" and "Copy link".

On a keyboard, the arrows go from cell to cell and Enter uses the chosen tool. M, T and C use one of the three without choosing it, and Z undoes. The round's keys are off, and a visit to the workshop doesn't change or leave the round. A screen reader is told what's in each cell, with rows and columns counted on the whole hexagon.

### Links and copies

A link is the page's address with `?shelf=CODE&name=NAME`. The code gives the hexagon's seven rows, joined by `-`, with a character for each cell: `x` if it's cut away, `o` if it has no body, or 1 to 6 for a body whose handle points right, down right, down left, left, up left or up right. A name is trimmed and cut to 24 characters, where an emoji or a letter with its accents is one. A blank one is "Handmade Shelf".

- A link opens a handmade shelf in place of the last open one, and is cleared from the address, along with anything extra. If it isn't a shelf, or has no par, the page says so, and the visit goes as if there were no link.
- The same code is the same shelf, under the name that it was last opened with. It plays like any other, and has its own stars and round, even if a numbered or daily shelf has the same mugs. Its mugs are numbered in reading order, which a daily shelf's aren't.
- A handmade shelf always offers "Copy link" and "Edit a copy". A numbered or daily one offers them in place of its note, from when the last mug is added until that round is left, or the shelf is played again in any tab. Shelves 13 and 15 don't fit in the hexagon, so they offer neither, and say why once they're fired.
- Both buttons give the shelf's name and its starting arrangement, without the last mug. Neither changes any stars or round, or adds to the dresser. A daily shelf's name gets its date, as in "Daily Firing 2027-01-09", and its link outlasts the day.
- A numbered or daily shelf's copy is the same way up, and the rest of the hexagon is cut away. The average of its cells' centers is as near the hexagon's middle as it can be. Of places that are equally near, it takes the highest, and then the leftmost.
- "Edit a copy" replaces the workshop's draft without asking, and only the workshop's Undo brings the old one back.
- If the browser won't copy a link, the page shows it.

### What the browser keeps

It keeps your best stars, the sound's switch, the handmade shelves, and the draft with its name. It also keeps each shelf's half-played round: its mugs, its count, what Undo can take back, and whether a hint was taken. Firing and Restart drop that shelf's round alone.

- **A visit** starts at the kiln, on the shelf that was last chosen or changed in any tab, with nothing picked or marked. If that round was fired, or its shelf has left the dresser, it opens the first shelf that you haven't fired.
- **Every page shows the latest that's kept.** A second tab catches up as soon as the other makes a change, and so does a page that Back or Forward brings back. If its round has changed, nothing is picked or marked. A round that was fired, restarted or removed elsewhere goes back to its start, and a shelf that was left fired stays so unless it has a new round.
- **Tabs share** one draft, and keep each other's handmade shelves. A tab can play on with a shelf that another has removed, which keeps a new round but doesn't put the shelf back in the dresser.
- **The workshop's Undo isn't kept.** A reload, or another tab's change to the draft, leaves nothing to undo, so a draft that was replaced is then gone for good.
- **Whatever is spoiled is dropped alone.** That's a round or a handmade shelf that can't be read, a round that the rules don't allow, a shelf with no par, or a result that isn't 1, 2 or 3 stars. If the saved stars can't be read at all, none show, and the next firing sets their text aside under `progress.unread`.
- **If the browser won't store** a round or a handmade shelf, the page says so, and holds it until the page is closed, or another page changes what's kept of it.

## What's proved

A twist of a mug that's on the shelf is proved to finish, and not to crash unless a cell's row or column overflows. Everything else here is proved only to give the right answer if it gives one.

**Twists**

- Every body and handle is on the shelf, and no two share a cell, whatever the twist, edit, link or stored data. Whether two moving mugs would land in one cell is checked on every twist.
- In a twist that's made, the chosen mug turns one step the chosen way, and every mug that's in the way is shoved or turned as the rules say. No mug moves, or is blamed for a jam, unless a line of pushes leads to it from the twisted mug.
- A twist is never refused if every push could be obeyed with each mug left in a place of its own on the shelf.
- The mug that's blamed has the fault that its jam says. A jam over the edge, and no other, names a side, which is the one that the rules give.

**A round**

- Until the last mug is on, its shelf jams and moves just as above. A refused twist changes nothing, any other adds one to the count, and none adds or loses a mug.
- A twist and then an Undo leave the shelf and the count as they were, and a second Undo goes where it would have gone without that twist.
- Only a hint marks a round as hinted, and no twist or Undo clears that mark.
- A half-played round can be rebuilt from its list of twists just as it was. No stored round can put a mug where its twists don't lead.
- The last mug can be added exactly when there's room for it. The other mugs and the count stay the same, and nothing changes afterward.
- The stars are as the rules say, given the count, the par and whether a hint was taken. Recording a result keeps the better of the old and new stars, and changes no other shelf's.

**Hints and par**

- A way that the search finds does make room, and no shorter way does. If it reports a dead end, there's no way at all. It may give up instead.
- A shelf that's found for a date has a par of at least four, which is the fewest twists that make room.

**The workshop, codes and copies**

- Setting or turning a mug puts its handle where the rules say, and is refused only if no neighbor is free. Only a cell with nothing in it can be cut or mended, and no tool changes any other mug or cell.
- "Pack the rest" leaves no room, and moves no mug. It's refused only if there was no room before.
- Any shelf that's cut from the hexagon has just one code, which reads back as the same cells and mugs, with the mugs in reading order.
- A handmade shelf that can be played is the one that its code gives, whatever its name. It starts with no room, and its par is right. If a code is refused, the reason is true.
- Every numbered or daily shelf that fits in the hexagon has a copy, whose code reads back as just the starting cells and mugs, all moved by the same amount, with none turned. By the code's own measure, no other place that fits is nearer the middle, and ties go as the rules say.

**What the page's steps ask for**

- The page asks to save stars only as the last mug is added, and a round only for a twist, Undo, a hint, firing or Restart. The workshop's shortcuts save no round, and "Edit a copy" saves no stars or round, and opens no shelf.
- A handmade shelf has a name for its saves that no other shelf has. Adding one to the dresser writes only to the handmade list, and removing one only to that list and its own round.
- Copying a link stores nothing, and nor does catching up with another page's round.
- A hint's search is given a limit of at least 5,000 arrangements.

## What's only tested

**In the puzzle**

- Longer runs of Undo, which reason the workshop gives for a refusal, and that a code uses the characters above and survives being put in a link.
- That each numbered shelf starts with no room and has the right par. That a date has a shelf at all, and that it hasn't changed, is tested for all of 2027 and one day in 2028.
- How a copy's nearness is measured, its name, and that its par is the same, for sixteen numbered shelves and all of 2027's daily ones.
- When the search gives up, and so that you get a hint, and that a handmade shelf with a way to make room can be played. It gets through 4,096 arrangements, and gives up on 8,192. Every position of sixteen numbered shelves is tried, and shelves 16 and 17, which have tens of millions, get random play. No numbered shelf is known to need more than about 200, nor a handmade one to start out needing 1,000, so the words for giving up are tested apart from the page.

**On the page**

- All that it draws and says. One test twists every mug of the eighteen shelves both ways, and compares the page with the rules, and another plays them all by their hints.
- Its mouse, touch and keys, with random taps and drags, and that leaving the window changes nothing.
- That nothing needs a scroll or covers anything else, and that no message moves the shelf, at up to eighteen sizes. The smallest are 568 by 320 sideways and 320 by 640 upright.
- That the right stars, hint and round are stored for the right shelf, that they come back, and that every other shelf keeps its own. The claims about the vars in game.stet are checked after each event of a test, and not in a release.
- The other rules of the dresser, the workshop, links and what the browser keeps. That includes two tabs that play at random, Back and Forward, random spoiled results, and a date that changes in three time zones.

Plain models check the pushes, twists, rounds, search and copies as well. Which of several mugs at fault gets the blame isn't proved. Touch is only emulated, no real screen reader has been tried, and nothing checks what comes out of the real speaker.

## The code

| In site/src | What it has |
|-|-|
| rules/ | The game, with no vars or views. Start with mug.stet, shelf.stet and chain.stet |
| rules/proofs/ | The lemmas behind the claims of chain.stet, solver.stet and code.stet |
| app.stet | The page's frame, and the claims about which steps may save |
| game.stet, firing.stet, days.stet | The round that's being played, its firing, and the dresser's days |
| press.stet, drag.stet, keys.stet | Which mug a press picks, how far a drag twists it, and the shortcuts |
| workshop.stet, cursor.stet, links.stet | The workshop, which keeps its own draft, and links |
| saved/ | The kept stars, rounds, handmade list and last open shelf. texts.stet stands in for a browser that won't store |
| geometry.stet, glazes.stet | Places and colors |
| sound.stet, speaker.stet | The sounds, which keep their own switch |
| views/ | The markup, with each file's styles beside it. Shared styles are in site/style.css |
| helpers/ | The steps, questions, plain models and shelves' codes that tests share |

A file's tests are in the .tests file beside it, and passing_on.tests follows a fired shelf's copy. The scripts in test/ drive the built site, for Back and Forward and the mouse's other buttons. Keep spec functions and the tests' plain models apart from the code that they check, however alike they look.

A round has an Undo of its own, since the steps of Stet's undo package can't be saved. A jam's message isn't a toast, since it has to stay for as long as its mark does.
