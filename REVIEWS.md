# Reviews

## 2027-01-08, after "Forgive a mark that just misses its winter"

**No bug found.** All of this was tried on the built page, in Chromium:

- 400 random counts on 20 cores, with doubts and 1,967 forgiven marks, against a separate model that
  tries every way to pair the near misses. The sums, the kind of verdict and the first page of slips
  all agreed, ties included.
- A mark on every millimeter of a long core (6,048 marks), and a logbook of 500 dated cores. Dating
  took about a second, and the logbook less.
- Mouse, keys and touch: Undo during a drag, a drag let go off the canvas, keys during a question,
  pinching, turning a phone, and paging and sorting the slips across a change of core.
- Saved work: Back during Clear's question, Bring them back from another core, two tabs on one count,
  odd links, a save cut short and full storage. The page warns of the last two.
- README.md says that a tab from before Doubt makes every mark sure. Rebuilt with today's Stet, that
  page refused to save and said so, and the doubts were kept.

### For the owner to decide

Each of these follows README.md, but could hurt a user. The worst is first.

1. **A tap right on the next winter can remove a mark that would have been forgiven.** On halcyon-77,
   one winter is cold down to 1377 mm, and the next has its middle at 1386. Mark 1381 mm, and a second
   later tap 1386, by mouse at 50% or by finger at 100%. The first mark goes, and none is made. With
   the other winters marked, keeping both would be a perfect count, and having neither is 2 years too
   young. The ticket leaves making and removing marks unchanged, but this is the aim that it's meant to
   forgive. Should the second tap make a mark?
2. **A killed browser loses marks without a word.** I made 9 marks over about 25 seconds, and killed
   Chromium. It reopened with 1. A minute could be most of a short core. Is that acceptable?
3. **One damaged entry vanishes without a word.** With `"is_dated": "x"` in one of two saved entries,
   the page gave no warning, and the next mark saved the logbook without that count. The page only
   warns if nothing can be read. Should it warn here too?
4. **A reload can show another core.** Mark halcyon-1 at the plain address, mark thaw-1 in a second
   tab, and reload the first. It shows thaw-1. The first count is still in the logbook, but it looks
   lost. Should a tab keep its own core?

## 2027-01-08, a second look, where the first didn't

**Two bugs found.** All but the last line here was tried on the built page, in Chromium:

- 2,282 random taps, flag drags, doubts, zooms, Undos and Redos on 8 cores, by mouse and by finger,
  against a separate model. The saved marks and the flags' years agreed at every step. Taps and drags
  that end on an exact half millimeter were left out, since either rounding is right.
- A tab that was frozen or came back by Back after another tab's marks, storage that's blocked or
  cleared, a page served from a subfolder, a lost graphics process, and two questions at once.
- Keys: a held or doubled Enter, Caps Lock, a Russian layout, a focused button that becomes disabled,
  and keys behind each dialog. Two mouse buttons at once, a lost release and a long press.
- Windows from 320 to 3,840 pixels wide, tablets, phones on their sides, and sorting by a half year.
- All 39,996 cores, by `stet eval`. Every winter above the ash is cloudier than the ice beside it,
  and its bent band stays in its cold part. The least contrast is 0.065, on farthest-5203 at 5281 mm,
  where the tests ask 0.08 of their samples.

### Bugs

1. **Replace them can lose the old count, and blame a tab that doesn't exist.** In one tab, by mouse
   or finger:
   1. On halcyon-1, mark 120, 303 and 430 mm, and date the ash.
   2. Press Count it again, and Wipe them.
   3. Within the notice's ten seconds, mark 120 mm, press Date the ash, and press Bring them back
      while "Date the ash already?" is open. That took under four seconds.
   4. Press Date it anyway. The page then asks "Replace your new marks?" Press Replace them.

   *Right:* the three old marks come back, dated. The person agreed to replace the count that was on
   the screen, and README.md only has that refused when another tab has changed it. It works if the
   answer in step 4 is Keep counting.

   *Seen:* "The count was changed in another tab, so nothing was replaced." The one new mark stays,
   and the old count is gone for good: the notice has gone, and Undo does nothing.
2. **The ice stays invisible after the browser's graphics restart.** Open halcyon-1 with accelerated
   canvases, and end Chromium's GPU process, as a driver reset does. I used the DevTools command
   `Browser.crashGpuProcess`, with `--enable-gpu --use-angle=swiftshader --enable-unsafe-swiftshader
   --ignore-gpu-blocklist --enable-gpu-rasterization`. Wait five seconds, and click on the ice.

   *Right:* the bands are drawn again, at the latest when the rest of the picture is, since there's
   nothing to count without them. The browser had restored the canvas.

   *Seen:* the canvases go blank. The click makes its mark, and the flags, bubbles, meter and ruler
   come back, but on black, with no bands and no warning. The strip and the field guide have none
   either. Zoom in shows ice, but it's gone again on Zoom out, and after another core and Back. A
   reload mends it, and no marks are lost.

### For the owner to decide

None of these breaks a written rule. The worst is first.

1. **Scrolling the page from the strip loses your place.** On a phone, open farthest-1 and swipe
   straight up from the right of the strip, to reach Date the ash. The page scrolls, but the ice also
   jumps from the surface to 4.68 m. Should a swipe up or down leave the ice alone?
2. **A click beside a doubtful flag removes its mark.** With a doubtful mark at 303 mm on halcyon-1,
   click the empty space level with its flag, 20 pixels to the right of its middle. That's 11 pixels
   past its edge, and the mark goes. Should it reach only as far as it's drawn?
3. **Next slip moves from under the finger.** On a touch screen of 768 × 1024, date halcyon-1 with
   marks at 126, 303, 330, 431 and 641 mm, and tap Next slip. It jumps from the right edge to the left
   of a new row, so more taps in the same place do nothing. It moves at 820 and 844 pixels wide too.
   Should it keep its place?
4. **"Error so far" can be hidden on a tablet.** On a touch screen of 1133 × 744, date halcyon-1 with
   sure marks at 126 and 303 mm and a doubtful one at 935. That column's figures are cut off until the
   list is scrolled sideways, and nothing shows that it can be. Some of it is cut from 1100 to about
   1160 pixels wide, or to 1133 with a mouse. Should the list fit?
5. **A phone on its side can't show the ice and its buttons together.** At 667 × 320, with Next slip
   in view, all but the lowest 40 pixels of the ice are off the screen. Does that size matter?
6. **D does nothing with a Russian layout,** though Ctrl+Z works. Nothing else doubts a mark by keys
   alone. Should that key work in any layout?
