# Reviews

## 2027-01-09, at commit 69abb31

One bug was found. "The ring" below is the link `/?shelf=xxxx-xo43x-x1ooox-x2oxo5x-xo1o3x-xo4ox-xxxx&name=Ring`.

### Bug: the browser's Back button brings back an old round, which then replaces the kept one

**Input.** In one tab of Chromium, with nothing stored:

1. Choose shelf 18, and twist mug 1 clockwise.
2. Open the ring in that same tab, as by pasting it into the address bar.
3. Choose shelf 18 again, and twist 1, 7 and 5 counterclockwise. It has 4 twists.
4. Press the browser's Back button.
5. Twist 1 counterclockwise, and reload.

**The right answer.** After step 4, shelf 18 has its 4 twists, as it does if the page is reloaded there. README.md says that the browser keeps each shelf's mugs, count and hint, and excuses only a second tab from showing them. The owner's ticket on kept rounds (commit 0739e06) says "Leaving a half-played shelf and coming back never changes its mugs, its count or the stars that it can earn."

**What it did.** After step 4 the kiln showed 1 twist, while the dresser said "4 twists kept". After step 5 the shelf had 2 twists. The round of 4 was gone, with no warning.

A hint is lost in the same way. Choose shelf 4, open the ring, choose shelf 4, take a hint, and press Back. Twisting 1 and 3 counterclockwise and firing then saves three stars, where two are right.

### For the owner to decide

Each was tried. None breaks a rule in README.md, but each could hurt a player.

- **Should "Edit a copy" be able to lose a draft for good?** It replaces the draft without asking, and only Undo has the old one. Pack a draft, fire shelf 1, press "Edit a copy" and reload: Undo is off, and the draft is gone. Typing one letter of the name in another tab also turns Undo off. The button is now offered after almost every firing.
- **Should Remove ask first, or have an Undo?** The dresser may have the only copy of a shelf that was made in the workshop. The next shelf's Remove slides under the pointer, so two clicks 0.6 seconds apart removed two shelves. A quick double click removed just one.
- **Should one spoiled result cost all the stars?** With `progress` set by hand to `{"best":{"1":3,"2":3,"3":4}}`, the visit starts at shelf 1 as if nothing were fired. The next firing saves just its own stars. The old text is set aside under `progress.unread`, but the page can't bring it back.
- **Should shelves 13 and 15 be passed on too?** The ticket asks it of every numbered shelf, and these two offer neither button. They really don't fit in the hexagon, and the page says so. README.md already asks this.

### What else was tried, and held

All of it was on the built site in Chromium. No other browser was tried, nor a screen reader, and nothing was listened to.

- **The proved rules,** against a model that was written for this review: 49 random links, with 1,263 twists and 83 hints among Undos and reloads. Also 400 random steps in the workshop, by mouse and in two tabs. Mugs, counts, pars and refusals all agreed.
- **Passing on:** all eighteen shelves and six daily ones were fired by their hints. Each of the 22 links opened with the same mugs and par.
- **Layout:** those 24 shelves at twenty sizes, at the start, with room made, while firing and afterward. Nothing needed a scroll, and no words or buttons overlapped.
- **Links and names:** codes that were empty, cut short, repeated or in capitals, and names with `+`, `%`, bad UTF-8, control characters, emoji or 1,000 accents.
- **Doing it twice:** a double click or tap on Remove, "Add it and fire", "Play it again", "Next shelf", "Edit a copy" and "Play it".
- **A browser that refuses:** storage that's full or blocked, and a clipboard that won't copy.
- **Size:** a dresser of 300 handmade shelves opened in under a second. A short search found no shelf that's too tangled to check.
