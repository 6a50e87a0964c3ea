# Reviews

## 2027-01-08, at aa10e08

One bug was found, in the picture. None was found in the rules or in saving.

### What was tried

All of it was on the running page in Chromium, with real mouse, touch and key events.

- About 1,600 random steps, up to 48 pieces, on a desktop and at phone size: add, halve, cut, move, swap, slide, remove, Balance, Undo, Redo and reload. After each, the saved castle, the loads, the number of tags, the headline and the number of stamps matched a model written for this review.
- Drags by mouse and by finger, let go outside the picture, or interrupted by Escape, a shortcut or the help. Double clicks, and shortcuts with a menu or the help open.
- Which piece a click lands on, at rest and after a gust. Long chains settle, and end up in view.
- Two tabs, storage that's full or forbidden, and saves that are cut short or damaged, several in a row. The old texts are kept, the later ones under `voyage.unread.2` and so on.

### Bug: a click on one sandbag can cut another

- **Input.** In a window of 1280 × 800, start over with Cascade, and let it settle for 9 seconds. Press Blow. About 1.6 seconds later, click the number on Sandbag of 3, which is in plain view, just above Sandbag of 1.
- **Right answer.** Sandbag of 3 falls, which leaves 58 stone at 1,200 m. README.md says "Snip. Click a sandbag", and nothing is drawn over the point that's clicked.
- **What it did.** Sandbag of 1 fell and Sandbag of 3 stayed, which left 60 stone at 1,000 m. That happened in four tries of four, and the chance lasts for about a second. Undo brings the sandbag back.
- **On a new page too.** Wait 3 seconds, press Blow, and 1.3 seconds later click the number on Sandbag of 2. Sandbag of 1 fell, in two tries of two.

It takes pieces that have swung close together. The middle of a piece was never mistaken once a castle had settled.

### For the owner to decide

These aren't counted as bugs, but each was seen, and could hurt or surprise someone.

- **A double click in the Sandbag menu can snip.** On a new page at 1280 × 800, double-click "5 stone". The first click adds it and closes the menu, and the second cuts Sandbag of 4, which was behind the menu. That leaves 62 stone, and not 66.
- **Start over and then a reload lose the castle for good.** Start over doesn't ask first, and Undo doesn't outlast a reload or a change in another tab.
- **A tab can stop saving until it's reloaded.** If its save fails and another tab then saves, all that's done in it afterward is lost at the reload, even once there's room again. README.md says so. The page says only "Your changes couldn't be saved on this device."
- **A save that's cut short loses every stamp,** even if only its last character is missing. The page speaks only of the castle, and has no way to bring back the text that it keeps.
- **Halving an odd sandbag unmoors the castle.** Snip Sandbag of 3, Balance, and halve Sandbag of 5: "1 arm tilts." Balance moors it again. README.md says so.
- **Typing a whole name can choose a longer one.** Add five sandbags, choose the Keep, and type "Arm 1" in the Rigging list. Arm 10 is chosen.
