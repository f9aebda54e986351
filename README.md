# Mind the Handles

A puzzle for the browser. A potter has one mug left over, and a kiln shelf that looks full. Twist the mugs, whose handles turn and shove their neighbors, until two free cells are side by side. Then add the last mug, and watch the shelf fire into bright glazes.

There are eighteen shelves, a new one each day, and a workshop in which to pack your own and send it to a friend. A shelf that you've fired can be passed on too. It's written in Stet, whose pages are experimental, and it has only been tried in Chromium.

    stet run --watch    # serves it at http://127.0.0.1:8080, and needs Node 22.15 or later
    stet test           # runs the tests, some of them in Chromium, and with --scripts those in test/
    stet prove          # proves the claims
    stet release        # writes the site to site/dist

## Playing

Drag a mug round to twist it, or pick it and press an arrow. A tap on any part of a mug picks it, unless an arrow takes the press, and an arrow reaches a little beyond its face. A drag is one twist, however far it goes. A press by finger or mouse is no drag unless it goes more than 14 CSS pixels from where it began. Pointing at an arrow on the shelf shows what it would do. On a keyboard, Tab picks a mug, ← and → twist it, Z undoes, H gives a hint, R restarts and F fires.

Par is the fewest twists that make room. Matching it without a hint earns three stars, coming within two earns two, and any firing earns one. Jams and undone twists aren't counted, and Undo goes back up to 1,000 twists. Undo doesn't take back a hint, but Restart does, and being told of a dead end costs nothing.

The browser keeps your best stars, and each shelf's half-played round: its mugs, its count, what Undo can take back, and whether a hint was taken.

- Choosing a shelf resumes it, even if it's the open one. The dresser marks those that have twists kept.
- A visit opens the shelf that was last open, with nothing picked or marked. If that round was fired, or its day has left the dresser, it opens the first shelf that you haven't fired.
- Firing and Restart drop that shelf's round alone. Restart has no Undo.
- When your date changes, an open dresser's six days move on, each with its own stars and kept twists. That happens as soon as you come back to the tab, and within a minute if it's in view. A daily round that's in the kiln goes on, and its stars go to its own date.
- After Back or Forward, the shelf that shows has its latest kept round. If that has changed meanwhile, nothing is picked or marked. A round that was fired or restarted meanwhile doesn't come back, and a shelf that was left fired stays so unless it has a new round.
- A second tab catches up in the same way, as soon as the other makes a change. The shelf that was last open is the one last chosen or changed in either.
- A kept round that can't be read, or that the rules don't allow, is dropped. The stars and other rounds stay.
- A saved result that isn't 1, 2 or 3 stars is dropped alone too. If the saved stars can't be read at all, none show, and the next firing sets their text aside under `progress.unread`.
- If the browser won't store a round, the page says so, and holds it until the page is closed, or another page changes that shelf's kept round.

A screen reader is told the number of the mug that a jam marks or a hint rings, and the row and column of each mug's body and each free cell. Rows count from 1 at the top. Columns count half cells from 1 at the shelf's leftmost cell, so neighbors in a row are two apart.

## The workshop

The workshop starts as an empty hexagon of 37 cells. Choose a tool, and press a cell:

- **Set or turn** sets a mug on a free cell, with its handle in the first free neighbor, clockwise from the right. On a mug's body or handle, it turns the handle clockwise to the next free neighbor, and pushes nothing.
- **Take off** takes a mug off, by its body or its handle.
- **Cut or mend** cuts away a free cell, or puts one back. A hole's rim is an edge like any other.

"Pack the rest" adds mugs at random until there's no room, and Clear goes back to the empty hexagon. On a keyboard, the arrows go from cell to cell and Enter uses the chosen tool. M, T and C use one of the three without choosing it, and Z undoes. The round's keys are off, and the round is left alone.

After each edit the workshop gives the par, or says that there's room already, that there's no way to make room, or that a hint would give up. An edit that can't be made changes nothing, and its reason is shown beside those words. Only a shelf with a par offers "Play it" and "Copy link". A screen reader is told what's in each cell, with rows and columns counted on the whole hexagon.

- The draft and its name outlast a reload, but what Undo can take back doesn't. A visit always starts at the kiln.
- Clear and Undo leave the name alone, except that undoing "Edit a copy" brings back the name that it replaced.
- "Edit a copy" replaces the draft without asking, and only the workshop's Undo brings the old one back. So it's gone for good after a reload, or another tab's change to the draft.
- Tabs share one draft. Another tab's change shows at once, and leaves nothing to undo.

## Handmade shelves

A link is the page's address with `?shelf=CODE&name=NAME`. The code gives the hexagon's seven rows, joined by `-`, with a character for each cell: `x` if it's cut away, `o` if it has no body, or 1 to 6 for a body whose handle points right, down right, down left, left, up left or up right. A name is trimmed and cut to 24 characters, where an emoji or a letter with its accents is one. A blank one is "Handmade Shelf". If the browser won't copy a link, the page shows it.

- A link opens its shelf in place of the last open one, and leaves the address, along with anything extra. If it isn't a shelf, or has no par, the page says so, and the visit goes as if there were no link.
- The same code is the same shelf, under the name that it was last opened with. It has its own stars and round, even if a numbered shelf has the same mugs.
- It plays like any other. Its mugs are numbered in reading order, and its rows and columns count from its own top row and leftmost cell. "Edit a copy" puts its starting arrangement and its name in the workshop.
- The dresser lists each one that was opened for play, last added first, and leaves them out of its totals. Opening one again doesn't move it.
- Remove drops a shelf and its round, with no Undo, and keeps its stars for when it's opened again. Removing the open one opens the first unfired shelf. Another tab that has it open goes back to its start. It can play on, which keeps a new round but doesn't put the shelf back in the dresser.
- Two tabs keep each other's additions. A stored shelf that can't be read, or has no par, is dropped alone. If the browser won't store a shelf, the page says so, and holds it until the page is closed.

## Passing on a fired shelf

Shelves 13 and 15 don't fit in the hexagon, so no draft or link can hold them. They offer no link or copy, and say why once they're fired.

Any other numbered or daily shelf offers "Copy link" and "Edit a copy" in place of its note, from when the last mug is added until that round is left, or the shelf is played again in any tab. A visit to the workshop doesn't leave the round.

- Both give the starting arrangement, without the last mug. It's the same way up, and the rest of the hexagon is cut away.
- The average of its cells' centers is as near the hexagon's middle as it can be. Of places that are equally near, it takes the highest, and then the leftmost.
- It takes the shelf's name. A daily shelf's has that shelf's date too, as in "Daily Firing 2027-01-09".
- The link is an ordinary handmade one, so it outlasts the day, and opens a handmade shelf with its own stars and round. Its mugs are numbered in reading order, which a daily shelf's aren't.
- Neither button changes any stars or round, or adds to the dresser.

## The rules

The brief gives these:

- No two bodies or handles are ever in the same cell.
- A twist swings a handle a sixth of the way round. It turns any handle that it meets, and shoves bodies in a line.
- A twist that would push a mug off the shelf, or move one in two ways, is refused whole, and the page marks the mug that caused the jam.

Where the brief is silent, these were decided:

- A handle can't hang over the edge. That counts as going off the shelf.
- Handles that meet turn opposite ways, like gears. If they lie side by side, they turn the same way.
- A shoved mug slides one cell, along the line that the handle traveled. It shoves a mug whose body it meets, or whose handle it meets end on. It turns any other handle that it meets.
- A twist is also refused if two moving mugs would end up in one cell.
- The marked mug is the one that would fall, be moved in two ways or land on another. If there are several, it's the first that's found.
- A jam over the edge shows the side that the mug's body would cross. If the body would stay on, it shows the side that the handle would hang over, and the words blame the handle.
- A date's shelf never changes, since stars and rounds are saved by date. It's the same for everyone, and Today is the player's own date.

## What's proved

These hold for every shelf and twist. They're about the game's rules, in site/src/rules, except for the last list. That the page hands the rules the right shelf and round, and shows and saves their answers, is only tested.

A twist of a mug that's on the shelf is proved to finish, and not to crash unless a cell's row or column overflows. Everything else is proved only to give the right answer if it gives one.

Twists:

- Every body and handle is on the shelf, and no two share a cell. No twist, edit, link or stored data can change that. Whether two moving mugs would land in one cell is checked on every twist, and the twist is refused if so.
- In a twist that's made, the chosen mug turns one step the chosen way, and every mug that's in the way moves as it's pushed.
- A swinging handle shoves a body along the line that the handle travels. A sliding mug shoves a body ahead of it, and likewise a mug whose handle it meets end on. Any other handle that's met turns the way that it's pressed.
- No mug moves, or is blamed for a jam, unless a line of pushes leads to it from the twisted mug.
- A twist is never refused if every push could be obeyed with each mug left in a place of its own on the shelf.
- The mug that's blamed would leave the shelf, move in two ways or land on another, as its jam says. Which of several mugs at fault gets the blame isn't proved.
- A jam over the edge, and no other jam, names the side of a cell where the mug would go over. That side is on the shelf's edge. The blamed mug's body would end up just beyond it, or its handle would if the body stays on.

A round:

- Until the last mug is on, its shelf jams and moves just as above. A refused twist changes nothing and costs nothing. Any other adds one to the count, and no twist adds or loses a mug.
- A twist and then an Undo leave the shelf and the count as they were, and a second Undo goes where it would have gone without that twist. Longer runs of Undo are only tested.
- Only a hint marks a round as hinted, and no twist or Undo clears that mark.
- A half-played round can be rebuilt from its list of twists just as it was: its mugs, its count, what Undo can take back and its hint. No stored round can put a mug where its twists don't lead. Getting the latest round back from the browser is only tested.
- The last mug can be added exactly when there's room for it. The other mugs stay put, the count stays the same, and nothing changes afterward.
- The stars are just as Playing says, given the count, the par and whether a hint was taken. Recording a result keeps the better of the old and new stars for that shelf, and changes no other shelf's.

Hints and par:

- Hints and pars come from a search. A way that it finds does make room, and no shorter way does. If it reports a dead end, there's no way at all.
- The search may give up instead, and when it does so is only tested. So it isn't proved that you get a hint, or that every handmade shelf with a way to make room can be played.
- Every date's shelf has a par of at least four, which is the fewest twists that make room. That a shelf is found for the date at all is only tested, and so are the eighteen numbered shelves' pars.

The workshop and handmade shelves:

- A new mug's handle takes the first free neighbor clockwise from the right, and a turned one takes the next. Each is refused only if there's none. Only a cell with nothing in it can be cut or mended, and no tool changes any other mug or cell. Which reason a refusal gives is only tested.
- "Pack the rest" leaves no room, and moves no mug. It's refused only if there was no room before.
- Any shelf that's cut from the hexagon has just one code. That reads back as the same cells and mugs, with the mugs in reading order. That the code uses the characters given above, and survives being put in a link, is only tested.
- A handmade shelf that can be played is the one that its code gives, whatever its name. It starts with no room, and its par is the fewest twists that make some.
- If a code is refused, the reason is true: it isn't a shelf, there's room already, there's no way to make room, or the search gave up.

A copy of a numbered or daily shelf:

- Its code reads back as just the starting cells and mugs, all moved by the same amount, with none turned. Every shelf that fits somewhere in the hexagon has a copy.
- No other place that fits is nearer the middle, and a tie goes to the highest and then the leftmost. How nearness is measured is only tested, and so are the copy's name and that its par is the same.

The page's own steps:

- Stars are saved only by the step that adds the last mug. A round is saved only by a twist, Undo, a hint, firing or Restart, and the workshop's shortcuts save none.
- Copying a link stores nothing, and nor does catching up with another page's round. "Edit a copy" saves no stars or round, and opens no shelf.
- A handmade shelf has a name for its saves that no other shelf has. Adding one to the dresser saves only to the handmade list. Removing one changes only that list and its own round.
- A hint's search is given a limit of at least 5,000 arrangements.

Apart from copying a link and catching up, that list covers only what each step asks the page's saving code to do. It's only tested that the right thing is then stored for the right shelf, and that every other shelf keeps its stars, its round and its place in the dresser.

## What's only tested

- All that the page draws and says, and its mouse, touch and keys. Each kind of jam has its words and its mark read back. One test twists every mug of the eighteen shelves both ways, and compares the page with the rules, including each jam's mark, its words, where it crosses the edge and what a screen reader is told. Another plays them all by their hints. The labels and the live message are read back, but no real screen reader has been tried.
- That nothing needs a scroll or covers anything else, before and after firing, at sixteen sizes. The workshop is tried at those too, and a handmade shelf with a wide name at fourteen. Shelves 13 and 18 and a daily one are tried at three as they fire. The smallest are 568 by 320 sideways and 320 by 640 upright.
- That each change to a round is stored, that the right one is resumed, and which shelf a visit opens. Two tabs that play at random are compared with a plain model, which has one round for each shelf. test/back_button.mjs tries Back and Forward on the built site, in a Chromium that brings back the page that was left.
- That a spoiled result costs no other shelf its stars, with random JSON values in its place.
- The workshop's Clear, Undo and kept draft, names, following and copying a link, and the dresser's handmade list, including two tabs, spoiled data and a browser that won't store or copy.
- When a fired shelf offers its two buttons, and what they give. Sixteen numbered shelves and all of 2027's daily ones have a copy that plays with the same par, and shelves 13 and 15 have none.
- That a tap picks the mug that it's on and does nothing else, even if it slips. Taps are drawn at random on a few screens, and touch is only emulated.
- That a drag twists the way that it went, that no message moves the shelf, and that leaving the window changes nothing.
- That the page records a hint when it shows one, and saves the right stars under the right name. The claims about its vars, in game.stet, are checked after each event of a test, and not in a release.
- That a hint never gives up on a numbered shelf. Every position of sixteen shelves is tried. Shelves 16 and 17 have tens of millions, so they get random play.
- That the search gets through 4,096 arrangements, and gives up on 8,192. Its limit is 5,000. No numbered shelf is known to need more than about 200, and a hunt through handmade ones found none that starts out needing 1,000. So the words for giving up, and for a shelf that's too tangled, are tested apart from the page.
- That each of the eighteen shelves starts with no room, and has the par that the search finds.
- That an open dresser follows the player's date, in view or not, in three time zones.
- That the daily shelves haven't changed: all of 2027's, one in 2028, and one as the page draws it in two time zones.

Some proved rules are tested against plain models too: pushes against torques in the plane, twists on random shelves both with and without an edge in reach, a round against a list of its shelves, the search against a trial of every run of twists, and a copy's place against distances in the plane.

The sound's switch is tested against a fake speaker. The real one is run in a test, but nothing checks what comes out of it.

## The code

| In site/src | What it has |
|-|-|
| rules/ | The game, with no vars or views. Start with mug.stet, shelf.stet and chain.stet |
| rules/proofs/ | The lemmas behind the claims of chain.stet, solver.stet and code.stet |
| game.stet, drag.stet, keys.stet, firing.stet, saved.stet, days.stet | The page's state, and what changes it |
| workshop.stet, cursor.stet, links.stet | The same for the workshop and links, whose rules are in draft.stet, code.stet, centering.stet and handmade.stet |
| geometry.stet, glazes.stet, sound.stet, speaker.stet | Places, colors and sounds |
| views/ | The markup, with each file's styles beside it |

The page uses Stet's look, icons, dialog, shortcuts and toasts, and the workshop uses its undo. A jam's message isn't a toast, because it has to stay for as long as its mark does, and nor is "Copied", which would cover the buttons beside it. The page leaves out tooltips, because its few buttons without words have familiar icons, list_keys, which knows only one row or column, and tabs, since the workshop's tools share one panel. A round doesn't use undo, whose steps can't be saved. Rounds and handmade shelves are kept in `Storage` under a key for each shelf, since one slot would let a spoiled one or another tab's save take the others with it.
