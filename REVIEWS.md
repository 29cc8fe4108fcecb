# Reviews

## 2027-01-08, at b42ed79

I drove the built page in Chromium, by mouse and keys, and tried these.

- **The smear:** 571 random lines and patches from both views, on extreme cans, every paper and figures from 90 to 110, against a ray tracer of my own. Each one that was flagged was then fitted.
- **The PDF:** at six screen densities, and from a phone-sized window in dark mode.
- **Keeping work:** 1,700 random steps over two tabs with reloads, a frozen tab, the Back button, a save that's cut short, and a full browser.
- **Photos:** slivers, 48 megapixels, all eight camera stances, and files that are cut short.
- **The rest:** shortcuts inside dialogs, a length that's typed and not entered, and a drawing of 150,000 points, which fits in 4 seconds.

I found no wrong smear, size or flag, and no panic. I had no real printer, can or phone, and no other browser.

### Bugs

The first two lose work, but only once the page has warned that it couldn't save.

1. **A long drawing is no longer saved once it's been cleared and brought back.**
   - Input: a drawing of 200 back-and-forth scribbles on the paper, of 300 mouse moves each, which is about 17 minutes of coloring in. (I drew one, and repeated it in the save.) Draw a dot, which is saved. Press Clear and "Bring back my picture". Dismiss the notice, draw three more dots, and reload.
   - Right: all 204 strokes. README.md says that the picture is kept in the browser. There's only this one picture, and it took 2.9 of the browser's 5.2 million characters.
   - Seen: bringing it back gives "Your changes couldn't be saved on this device." Nothing more is saved or said. The reload opens on a blank can, and the button gives 201 strokes, with the same notice again. With 180 scribbles, all is kept.
2. **A measurement in another tab throws away a photo that there's no room for, and the strokes drawn since.**
   - Input: with no room for files (`Storage.overrideQuotaForOrigin`, as in test/photo_storage.py), Clear, draw one stroke, add a photo, press OK on the warning, and draw three more. Open a second tab, set its eye height to 36, and go back to the first.
   - Right: the photo and four strokes still show, or Undo brings them back. README.md says that such a photo "still shows and prints", and that Undo starts over only at a reload or when another tab changes the picture. The warning, too, speaks only of a reload.
   - Seen: the first tab has one stroke and no photo, and Undo is disabled.
3. **The printer's field goes on refusing a good figure.** This one is only a wrong message.
   - Input: with the figure at 100, enter 10. Then type 100 over the field, and press Enter and Tab.
   - Right: the usual hint, since the refusal is only for what's outside 90 to 110.
   - Seen: "Not changed. Use 90 to 110%." stays under 100. It also stays while 97 is typed next, though the figure has by then changed to 97.

### For the owner to decide

README.md allows each of these. I tried them, and each loses someone's work.

- **Should a Clear that's undone give back what it pushed out?** Draw A, Clear, draw B, Clear, Undo, and reload. B both shows and is set aside, and A is gone.
- **Should undoing back through a swap push out a later picture?** Swap A in for B, add to A, Clear, and Undo until B shows. What's set aside is now A without the additions, and after a reload those are gone.
- **Should "Remove photo" set the picture aside?** It's one tap, beside "Trim…". After a reload, nothing brings back the photo, its trim or its place.
- **Should a photo that there's no room for stop all saving, even once it's been cleared away?** Add one, press OK on the warning, Clear, and draw a new picture. Nothing says that this one isn't being saved, and a reload loses it.

## 2027-01-08, a second look, at 1522913

The code is the same as above, so those bugs and questions still stand. I drove the built page in Chromium, by emulated touch as well as mouse and keys, and tried what that review doesn't list.

- **Trim and Move:** 50 random trims, turns, ovals and nudges on random cans, papers and figures. I checked 64,822 dots of the sheet's canvas against a ray tracer of my own.
- **Fit and the eraser:** that 139 fitted patches from the paper keep their shapes, or are left out only when wholly hidden. 700 eraser clicks, against the color under the pointer.
- **Hands that overlap:** two fingers, a stylus, a canceled touch, and about 1,700 random presses, keys and dialogs, many in the middle of a stroke, with the picture compared after a reload. All 200 steps of Undo and Redo.
- **The PDF:** while scrolled, under a dialog or a toast, with headers on, in high contrast, and of 120 long scribbles.
- **The rest:** the samples, a message and a photo at the 16 extremes of the four measurements; odd lengths, and inches; dropping a GIF, an SVG, an empty file, a folder and a 700 MB file; blocked storage; and windows from 280 to 1,024 pixels wide.

I found no wrong smear, size or flag, no panic, and no new way to lose a finished stroke. I had no real printer, can or phone, and no other browser.

### Bugs

All three are small.

1. **A stroke that's under way vanishes when a photo finishes opening.**
   - Input: on a blank can, choose a 12-megapixel JPEG, and at once start a pen stroke that lasts three seconds. The photo took 0.5 seconds to open, or 1.8 with the processor slowed four times.
   - Right: the photo, with the stroke over it. README.md says that when a photo is added, anyone's own strokes stay, and that a stroke is refused when the can shows none of it.
   - Seen: the photo and no strokes. What had been drawn goes, the rest of the drag draws nothing, and nothing is said. Undo doesn't bring it back. Without the photo, the same drag gives a stroke.
2. **In high contrast, the colors can't be told apart.**
   - Input: open the page with `forced-colors: active`, as Windows' contrast themes set it, light or dark. (I emulated it.)
   - Right: each of the nine color buttons shows its ink, since that's all that there is to choose it by. The views still show the inks.
   - Seen: the eight that aren't chosen are identical empty rings, with no label or tooltip. The two thicknesses that aren't chosen are blank too.
3. **A small trim can't be dragged, and its top left corner moves the wrong edge.** This is the size of one face in a group photo.
   - Input: on a phone 390 pixels wide, add a 4,000 × 3,000 photo, and in "Trim…" choose 40% to 46% across and 40% to 48% down. Drag its middle 40 pixels right. Choose the same part again, and drag its top left dot 30 pixels up and left.
   - Right: the first drag moves the frame, as it does one that's 15% wide. The second moves the top and left edges, as "Drag the corners" says. README.md allows sides as short as 2%.
   - Seen: the first stretches it to 40% to 59.7% across. The second moves the left edge and the *bottom* one, leaving a strip from 40% to 42% down. A mouse in a window of 1,280 × 800 does the same, the first at 6% wide and the second at 3%.
