# Reviews

## 2027-01-08, at b42ed79

I drove the built page in Chromium, by mouse and keys, and tried these.

- **The smear:** 571 random lines and patches from both views, on extreme cans, every paper and figures from 90 to 110, against a ray tracer of my own. Each one that was flagged was then fitted.
- **The PDF:** at six screen densities, and from a phone-sized window in dark mode.
- **Keeping work:** 1,700 random steps over two tabs with reloads, a frozen tab, the Back button, a save that's cut short, and a full browser.
- **Photos:** slivers, 48 megapixels, all eight camera stances, and files that are cut short.
- **The rest:** shortcuts inside dialogs, a length that's typed and not entered, and a drawing of 150,000 points, which fits in 4 seconds.

I found no wrong smear, size or flag, and no panic. I had no real printer, can or phone, and no other browser.

### Bugs

The first two lose work, but only once the page has warned that it couldn't save.

1. **A long drawing is no longer saved once it's been cleared and brought back.**
   - Input: a drawing of 200 back-and-forth scribbles on the paper, of 300 mouse moves each, which is about 17 minutes of coloring in. (I drew one, and repeated it in the save.) Draw a dot, which is saved. Press Clear and "Bring back my picture". Dismiss the notice, draw three more dots, and reload.
   - Right: all 204 strokes. README.md says that the picture is kept in the browser. There's only this one picture, and it took 2.9 of the browser's 5.2 million characters.
   - Seen: bringing it back gives "Your changes couldn't be saved on this device." Nothing more is saved or said. The reload opens on a blank can, and the button gives 201 strokes, with the same notice again. With 180 scribbles, all is kept.
2. **A measurement in another tab throws away a photo that there's no room for, and the strokes drawn since.**
   - Input: with no room for files (`Storage.overrideQuotaForOrigin`, as in test/photo_storage.py), Clear, draw one stroke, add a photo, press OK on the warning, and draw three more. Open a second tab, set its eye height to 36, and go back to the first.
   - Right: the photo and four strokes still show, or Undo brings them back. README.md says that such a photo "still shows and prints", and that Undo starts over only at a reload or when another tab changes the picture. The warning, too, speaks only of a reload.
   - Seen: the first tab has one stroke and no photo, and Undo is disabled.
3. **The printer's field goes on refusing a good figure.** This one is only a wrong message.
   - Input: with the figure at 100, enter 10. Then type 100 over the field, and press Enter and Tab.
   - Right: the usual hint, since the refusal is only for what's outside 90 to 110.
   - Seen: "Not changed. Use 90 to 110%." stays under 100. It also stays while 97 is typed next, though the figure has by then changed to 97.

### For the owner to decide

README.md allows each of these. I tried them, and each loses someone's work.

- **Should a Clear that's undone give back what it pushed out?** Draw A, Clear, draw B, Clear, Undo, and reload. B both shows and is set aside, and A is gone.
- **Should undoing back through a swap push out a later picture?** Swap A in for B, add to A, Clear, and Undo until B shows. What's set aside is now A without the additions, and after a reload those are gone.
- **Should "Remove photo" set the picture aside?** It's one tap, beside "Trim…". After a reload, nothing brings back the photo, its trim or its place.
- **Should a photo that there's no room for stop all saving, even once it's been cleared away?** Add one, press OK on the warning, Clear, and draw a new picture. Nothing says that this one isn't being saved, and a reload loses it.
