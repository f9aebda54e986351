# Reviews

The bugs below have since been fixed, and the owner has settled the questions. README.md says what holds today.

## 2027-01-09, second review, at commit 185da62

This one looked where the review below didn't: at touch, the calendar and the browser's settings. Three bugs were found, and none loses anything that's saved. The Back button's bug, below, is still there. Touch was emulated in Chromium, and no real phone was tried. Points are in CSS pixels from the page's top left, and each case starts with nothing stored.

### Bug 1: a tap that slips a little twists the mug

**Input.** On a touch screen of 320 by 640, choose shelf 18. Put a finger on the left of mug 1's body, at (128, 110), and lift it at (128, 103).

**The right answer.** Mug 1 is picked, and the count stays at 0. README.md says that "a tap only picks a mug". Chromium takes this for a tap: it sends a click and no `touchmove`, as it does for a slip of up to 14 pixels.

**What it did.** Mug 1 was twisted clockwise, and the count went to 1 and was saved. Undo takes it back, if the player notices. At 390 by 844 a slip of 9 pixels did the same, and at 844 by 390 one of 10.

### Bug 2: a tap on one mug picks its neighbor

**Input.** On a touch screen of 390 by 844, choose shelf 18. With nothing picked, tap (156, 189) without moving. That's inside mug 1's body, 16 pixels from its middle and 6 from its edge. Then press the bench's "Twist clockwise".

**The right answer.** Mug 1 is picked and twisted, as it is if a mouse clicks the same point. The page's own test says "while no mug is picked, a press on any part of one picks it and does nothing else".

**What it did.** Mug 3 was picked, and the button tried to twist that one, and said "Jammed!". Likewise (211, 229), on mug 4, picked mug 7. Of 204 taps on the outer third of this shelf's bodies, 9 picked a neighbor. None of 221 nearer their middles did.

### Bug 3: in a dresser that's left open overnight, Today is yesterday's shelf

**Input.** Fire Today's shelf, and press "See your dresser", which is where a daily firing ends. Go to another tab. Come back after midnight, and press Today.

**The right answer.** Today has no stars, and opens the new date's shelf. README.md says "Today is the player's own date."

**What it did.** At 00:01 on 2027-01-09, by the real clock, Today still had the two stars of the day before, and opened "Shelf for 2027-01-08". It was the same with the clock moved on eleven hours. Closing the dresser and opening it again puts it right.

### For the owner to decide

- **Should an arrow take presses from the mug beside it?** On shelf 18 at 1280 by 800, pick mug 1, and click mug 4's body 27 to 32 pixels from its middle, toward the clockwise arrow. That's outside the arrow as it's drawn, but it twists mug 1 and doesn't pick mug 4.
- **Should Restart be undoable?** One press of R, which is next to F, drops a round of any length, and Z doesn't bring it back.
- **Should an upright phone that's shorter than 640 fit too?** A browser's own bars can leave less. Shelf 18 needs a scroll of 56 pixels at 375 by 553, and 49 at 360 by 560.

### What else was tried, and held

All of it was on the built site in Chromium, except for the search's size. No other browser or screen reader was tried.

- **Touch and mouse:** 136 taps on arrows, 156 on the workshop's cells, a double tap on an arrow or on a shelf in the dresser, and a drag that ends off the shelf.
- **Keys:** with Ctrl, Alt or Meta, in capitals, with nothing focused, behind the dresser, and a held Enter on "Add it and fire". A name was typed through an input method.
- **Dates:** 732 daily shelves in a row each opened within 0.2 seconds. Today was right in six locales, among them Thai, Persian and Arabic, and in zones from UTC-11 to UTC+14. A daily round could be finished after its day had left the dresser.
- **Saving:** the stars, the draft and the handmade list outlasted the Back button, and those and a hinted round outlasted a restart of the browser. A round of 20,000 twists resumed in 0.3 seconds, and Undo went back just 1,000.
- **Links:** from `/index.html`, with a fragment or extra fields, and copied over plain HTTP.
- **Settings:** dark mode, reduced motion, forced colors and a 24-pixel font. The sound's output was measured, and its switch silences a firing's chimes.
- **The search's size,** in a model written for this review: random play on shelves 16 and 17 needed at most 167 arrangements, and a hunt through 14 million handmade shelves at most 948. The limit is 5,000.

## 2027-01-09, at commit 69abb31

One bug was found. "The ring" below is the link `/?shelf=xxxx-xo43x-x1ooox-x2oxo5x-xo1o3x-xo4ox-xxxx&name=Ring`.

### Bug: the browser's Back button brings back an old round, which then replaces the kept one

**Input.** In one tab of Chromium, with nothing stored:

1. Choose shelf 18, and twist mug 1 clockwise.
2. Open the ring in that same tab, as by pasting it into the address bar.
3. Choose shelf 18 again, and twist 1, 7 and 5 counterclockwise. It has 4 twists.
4. Press the browser's Back button.
5. Twist 1 counterclockwise, and reload.

**The right answer.** After step 4, shelf 18 has its 4 twists, as it does if the page is reloaded there. README.md says that the browser keeps each shelf's mugs, count and hint, and excuses only a second tab from showing them. The owner's ticket on kept rounds (commit 0739e06) says "Leaving a half-played shelf and coming back never changes its mugs, its count or the stars that it can earn."

**What it did.** After step 4 the kiln showed 1 twist, while the dresser said "4 twists kept". After step 5 the shelf had 2 twists. The round of 4 was gone, with no warning.

A hint is lost in the same way. Choose shelf 4, open the ring, choose shelf 4, take a hint, and press Back. Twisting 1 and 3 counterclockwise and firing then saves three stars, where two are right.

### For the owner to decide

Each was tried. None breaks a rule in README.md, but each could hurt a player.

- **Should "Edit a copy" be able to lose a draft for good?** It replaces the draft without asking, and only Undo has the old one. Pack a draft, fire shelf 1, press "Edit a copy" and reload: Undo is off, and the draft is gone. Typing one letter of the name in another tab also turns Undo off. The button is now offered after almost every firing.
- **Should Remove ask first, or have an Undo?** The dresser may have the only copy of a shelf that was made in the workshop. The next shelf's Remove slides under the pointer, so two clicks 0.6 seconds apart removed two shelves. A quick double click removed just one.
- **Should one spoiled result cost all the stars?** With `progress` set by hand to `{"best":{"1":3,"2":3,"3":4}}`, the visit starts at shelf 1 as if nothing were fired. The next firing saves just its own stars. The old text is set aside under `progress.unread`, but the page can't bring it back.
- **Should shelves 13 and 15 be passed on too?** The ticket asks it of every numbered shelf, and these two offer neither button. They really don't fit in the hexagon, and the page says so. README.md already asks this.

### What else was tried, and held

All of it was on the built site in Chromium. No other browser was tried, nor a screen reader, and nothing was listened to.

- **The proved rules,** against a model that was written for this review: 49 random links, with 1,263 twists and 83 hints among Undos and reloads. Also 400 random steps in the workshop, by mouse and in two tabs. Mugs, counts, pars and refusals all agreed.
- **Passing on:** all eighteen shelves and six daily ones were fired by their hints. Each of the 22 links opened with the same mugs and par.
- **Layout:** those 24 shelves at twenty sizes, at the start, with room made, while firing and afterward. Nothing needed a scroll, and no words or buttons overlapped.
- **Links and names:** codes that were empty, cut short, repeated or in capitals, and names with `+`, `%`, bad UTF-8, control characters, emoji or 1,000 accents.
- **Doing it twice:** a double click or tap on Remove, "Add it and fire", "Play it again", "Next shelf", "Edit a copy" and "Play it".
- **A browser that refuses:** storage that's full or blocked, and a clipboard that won't copy.
- **Size:** a dresser of 300 handmade shelves opened in under a second. A short search found no shelf that's too tangled to check.
