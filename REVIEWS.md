# Reviews

## 2027-01-08, at aa10e08

One bug was found, in the picture. None was found in the rules or in saving.

### What was tried

All of it was on the running page in Chromium, with real mouse, touch and key events.

- About 1,600 random steps, up to 48 pieces, on a desktop and at phone size: add, halve, cut, move, swap, slide, remove, Balance, Undo, Redo and reload. After each, the saved castle, the loads, the number of tags, the headline and the number of stamps matched a model written for this review.
- Drags by mouse and by finger, let go outside the picture, or interrupted by Escape, a shortcut or the help. Double clicks, and shortcuts with a menu or the help open.
- Which piece a click lands on, at rest and after a gust. Long chains settle, and end up in view.
- Two tabs, storage that's full or forbidden, and saves that are cut short or damaged, several in a row. The old texts are kept, the later ones under `voyage.unread.2` and so on.

### Bug: a click on one sandbag can cut another

- **Input.** In a window of 1280 × 800, start over with Cascade, and let it settle for 9 seconds. Press Blow. About 1.6 seconds later, click the number on Sandbag of 3, which is in plain view, just above Sandbag of 1.
- **Right answer.** Sandbag of 3 falls, which leaves 58 stone at 1,200 m. README.md says "Snip. Click a sandbag", and nothing is drawn over the point that's clicked.
- **What it did.** Sandbag of 1 fell and Sandbag of 3 stayed, which left 60 stone at 1,000 m. That happened in four tries of four, and the chance lasts for about a second. Undo brings the sandbag back.
- **On a new page too.** Wait 3 seconds, press Blow, and 1.3 seconds later click the number on Sandbag of 2. Sandbag of 1 fell, in two tries of two.

It takes pieces that have swung close together. The middle of a piece was never mistaken once a castle had settled.

### For the owner to decide

These aren't counted as bugs, but each was seen, and could hurt or surprise someone.

- **A double click in the Sandbag menu can snip.** On a new page at 1280 × 800, double-click "5 stone". The first click adds it and closes the menu, and the second cuts Sandbag of 4, which was behind the menu. That leaves 62 stone, and not 66.
- **Start over and then a reload lose the castle for good.** Start over doesn't ask first, and Undo doesn't outlast a reload or a change in another tab.
- **A tab can stop saving until it's reloaded.** If its save fails and another tab then saves, all that's done in it afterward is lost at the reload, even once there's room again. README.md says so. The page says only "Your changes couldn't be saved on this device."
- **A save that's cut short loses every stamp,** even if only its last character is missing. The page speaks only of the castle, and has no way to bring back the text that it keeps.
- **Halving an odd sandbag unmoors the castle.** Snip Sandbag of 3, Balance, and halve Sandbag of 5: "1 arm tilts." Balance moors it again. README.md says so.
- **Typing a whole name can choose a longer one.** Add five sandbags, choose the Keep, and type "Arm 1" in the Rigging list. Arm 10 is chosen.

## 2027-01-08, a second review, at 5812ce6

One small new bug was found, on a phone. The bug above is still open, and it turns out not to need a gust. None was found in the rules or in saving.

### What was tried

All of it was on the released site in Chromium. Phones were emulated, with touch events.

- About 45 castles left alone in the breeze for 60 to 90 seconds each, on a sped-up clock, checking which piece a click on each number would reach. The clicks and times below were then seen in real time.
- 1,800 random steps that mixed folding, keys, menus, half-finished drags and resizing. The card, the list, the picture and the save always agreed, and nothing panicked.
- Typing names in the card's menus, a held Delete, Caps Lock, a Russian keyboard, and shortcuts after the focused button has gone or been disabled.
- A pinch, a long press, double taps on the card, the other mouse buttons, a click that slips by 10 px, and Back after a change in another tab.
- A phone on its side, 320 px, dark mode, forced colors, the names given to a screen reader, and that the chimes start and stop. Nobody listened to either.
- 39 marked arms at once ran at 43 frames a second. Memory didn't grow over 45 minutes of the sped-up clock.

### Bug, as above: a click cuts the wrong sandbag on a settled castle too

- **Input.** On a new page at 1280 × 800, choose Sandbag of 6 and press Halve twice. Do the same with Sandbag of 4. Reload, and touch nothing for 74 seconds. Then click the number on the Sandbag of 2 under the Chapel, which has drifted up to a Sandbag of 1 but is in plain view.
- **Right answer.** That Sandbag of 2 falls, which leaves 59 stone at 1,100 m. README.md says "Snip. Click a sandbag".
- **What it did.** The Sandbag of 1 under the Gatehouse fell, which left 60 stone at 1,000 m, in three tries of three. The chance lasts for about a second.

More halves make it commoner. With a new sandbag of 8 halved down to ones, some sandbag's number led to another for about a fifth of the time.

### Bug: on a phone, a tap on a row's arrow doesn't fold it

- **Input.** On a new page, on a touch screen of 390 × 844, scroll down by 600 px, so that the card and the top of the Rigging list are both in view. Tap the arrow beside Observatory.
- **Right answer.** The row folds, which hides Sandbag of 3, and the Observatory is chosen. That's what a mouse does, and what a tap on Arm 2's arrow does. A test is named "a click or a tap on a row's arrow folds it and chooses it".
- **What it did.** The Observatory was chosen but didn't fold, and the list jumped up by 32 px. A second tap on the same spot chose Sandbag of 3. It failed at widths of 360 and 412 too, and on an arm's arrow while a tower or a sandbag was chosen. A tap on the arrow in its new place works, and the castle isn't changed.

### For the owner to decide

- **On a phone, a swipe to scroll can rearrange the castle.** The picture never scrolls the page, though the card and the list are below it. On a new page at 390 × 844, swipe up by 120 px from Sandbag of 5. It leaves the Great hall for Arm 3's right end, "2 arms tilt.", and that's saved. Undo brings it back.
- **A tall castle's lowest sandbag can dip behind the bar of buttons.** Hang the Gatehouse under the Keep, and then the Great hall, Chapel, Observatory, Belfry and Turret each under the one before. At 1280 × 800, about 21 seconds after a reload, half of Sandbag of 2 is hidden for a few seconds. README.md says that the picture fits itself to the mobile.
- **Backspace doesn't cut,** and says nothing. That's the key marked "delete" on a Mac laptop.
- **B doesn't balance on a Russian keyboard,** though Ctrl+Z undoes.
