# Count the Winters

Glacier ice records its years as cloudy and clear bands. This page drills a made-up core, and asks
you to date a buried streak of ash by marking every winter above it. Deeper years are thinner, some
winters are faint, and summer melts and trains of bubbles pass for winters. When you hand in your
count, it lines your marks up with the true winters, explains each slip, and charts how the error
built up with depth.

## Using it

- **Click or tap** a band to mark it, and a mark to remove it. Drag a mark by its flag to move it.
- Turn on **Doubt** for a band that you can't decide about, which then counts as half a year, give or
  take a half. **Next doubt** takes you back to each of those.
- **Drag the ice,** turn the wheel or use the strip below it to go deeper. To magnify, pinch, hold
  Ctrl with the wheel, or press the + button. **Keys** shows how to count with a keyboard.
- **Date the ash** when you reach it. Then step through your slips, or click one in the chart.
- **New core** offers four sites, from about 20 years to about 100. **Copy link** shares the same
  ice, and the **Logbook** has your counts, which are kept in this browser.

It's written in Stet, whose pages are experimental, and has only been tried in Chromium. The ice is
invented too: a real glacier takes hundreds of meters to thin as much as these do in a few.

    stet run --watch                 # serves the page, and needs Node 22.15 or later
    stet prove --thorough
    stet test --thorough --scripts   # needs Chromium and Python 3

## Limits

- A browser that's killed may lose its last minute of marks.
- The plain address opens the core that was worked on last, in any tab. So a reload, or Back after
  one, can show a different core. A link from **Copy link** always opens the same one.
- A saved entry that's damaged is dropped without a word, unless nothing at all can be read.
- A tap on the next band may remove a mark that's off its own band's middle.
- A doubtful flag reaches as far as a year's flag does, so a tap just beside it is a tap on it.
- A very short window, such as a phone on its side, may need scrolling between the ice and its
  buttons.
- The D key needs a keyboard layout that has that letter.
- A slanted swipe that starts on the ice itself may shift it a little before the page scrolls.

## The rules

The brief leaves a few things open, which are settled like this:

- A mark can match a winter if it's in the cold part of that year, the lower six tenths of its
  layer. If several are, a sure one comes before any doubtful one. Then the nearest to the band's
  middle matches, and the upper one wins a tie.
- A winter above the ash that has no mark in its cold part **forgives a near miss:** it can match a
  mark in clear summer ice that's no more than 5 mm above or below that part. So a cold part from
  1460 to 1483 mm forgives marks from 1455 to 1488 mm, however they were made. A mark in a summer
  with a melt or bubbles is never forgiven, and nor is one in another winter's cold part.
- A winter may have several near misses, and a mark in a thin summer may be near two winters. They
  are paired in order of depth, in the way that matches the most winters, then uses the most sure
  marks, and then has its marks nearest to their bands' middles in all. The upper mark or winter
  wins a tie.
- A forgiven mark stays where it was put, and nothing shows that it will be forgiven until the
  dating. If it's sure, it's a match like any other. If it's doubtful, its winter is half missed at
  the mark's depth, with the winter's own year and cause. Counts that were dated earlier follow this
  too. The line under a winter still spans just its cold part.
- A mark is sure or doubtful. While Doubt is on, a tap that would make a mark makes a doubtful one,
  and a tap that would remove one switches it, as one step of Undo. D always does that at the
  hairline, and Space never does. Doubt is off after a reload, a change of core or a dating.
- A doubtful mark's flag is narrower than a year's, and one with a half year is wider. A flag is left
  out if it would overlap the one above it, but a doubtful mark is still dashed.
- A mark keeps its doubt when it's dragged, saved or brought back. A switch changes the count, so a
  dated count refuses it. Marks that were saved before there was doubt are sure.
- A sure mark counts 1 and a doubtful one ½, and the margin is ½ for each doubtful mark. A sure
  flag's year is 2026 less the count above it. Halves are never rounded.
- Next doubt centers the first doubtful mark that's deeper than where it last stopped, or else the
  top one, and leaves the magnification alone. It starts from the top after a reload, a change of
  core or a dating.
- A doubtful mark is half a slip, at its own depth: half missed if it matches a winter, which is then
  half found, and otherwise half extra. It's ½ in the sum and in the error so far, but it's one slip
  to look at, and one in the logbook's Slips. Its tag is hollow, and in the chart it's a ring.
- A count with a margin is **Sound** if it has no whole slip. Otherwise it's **Within the margin by
  luck** if its error is no bigger than the margin, and **Outside the margin** if it's bigger. How
  far too old or young it is goes by the count itself, and not by the margin's edge.
- On the ice, you're on the nearest mark if you're within 10 pixels of it by finger, 5 by mouse or 3
  by Space, but **a mark never reaches more than half as far as its next band.** That's the second
  nearest band to the mark, since the nearest is its own. False bands count just as winters do, so
  this gives nothing away.
- A flag can be tapped or dragged anywhere on its width, even where it hangs over other marks. Those
  are taken by their points, just below it.
- Wherever its flag is held, a dragged mark moves as far along the ice as the pointer has since the
  press, to the nearest millimeter, and is drawn there. It stops at the surface and just above the
  ash, and stays where it was if it's dropped on another. A drag is one step of Undo, and a press
  that barely moves is a tap. If the ice is scrolled or magnified during a drag, the ice that passes
  under the pointer counts as part of the drag.
- A quick second click or tap is ignored if it's on the first, by that same rule. So a double tap
  makes one mark, or removes one. One that began off the ice, as in a dialog, does neither.
- A tap on ice that's still coasting only stops it.
- On the strip, a finger or a pen moves the ice once it has gone over 15 pixels sideways, and
  farther that way than up or down. One that lifts within 15 pixels is a tap, and centers the ice
  there. A swipe up or down only scrolls the page. The mouse moves the ice as it's pressed.
- Only what's above the ash counts, and a mark below it is refused.
- The error is the counted age less the true one, so a positive error makes the ash too old.
- A missed winter that's faint is called "a faint winter", **even if it's squeezed too.** Any other
  is called squeezed if its own year or the one below is lean, and otherwise plain.
- A year is too thin to see if it would be under 24 pixels wide at full magnification, which is 2
  pixels to a millimeter.
- A train of bubbles is only a haze up to 50% magnification, which is the most that a core opens at.
  Its specks come out between there and 80%. The field guide always shows them.
- After the browser's graphics restart, every picture comes back by itself, just as it was.
- Previous slip and Next slip keep their places, in any window from 320 pixels wide. Their caption
  has room for the longest, and they never scroll the page. A slip that's chosen in the list or the
  chart does scroll the ice into view.
- The list of slips and the logbook show every column whole, in any window from 320 pixels wide, and
  their words wrap if need be. On a phone, a slip's cause goes below its figures, under one set of
  headings.
- **Clear and Count it again always ask first,** naming the core and how many marks would go. Escape
  keeps them, as does Enter pressed straight away, and keeping them changes nothing. A double click
  or tap never answers its own question.
- They wipe only the count that was asked about. If another tab has changed it, nothing is wiped,
  and the page says why, as it does for Date it anyway and Replace them. One that was changed and
  then put back is still the same count.
- Undo brings back what Clear wiped, until a reload or a change of core. After Count it again, Bring
  them back is offered for ten seconds.
- **Questions take turns.** If Bring them back is pressed during one, it waits for the answer, and
  then asks about the count that's there, dated or not. It only goes ahead at once if the question
  is about another core, and its own has no count to replace.
- A tab doesn't change a count while it's asking about it. So a flag that's let go behind the
  question goes back to where it was.
- A save replaces only the count that the person saw. So bringing back a wiped count asks first if
  there are new marks, and a click in a tab that's out of date just brings it up to date.
- A tab loses its Undo when another changes the marks on the same core.
- A saved entry that can't be read is skipped. If nothing can be read, the page says so.

**Proved,** for every core and any marks:

| Rule | In site/src |
|-|-|
| Each mark matches at most one winter, and each winter at most one mark. Every other mark is extra, and every other winter above the ash is missed. A doubtful mark is always half a slip, and a sure one never is. | alignment.stet |
| A winter above the ash with a mark in its cold part is matched by a mark there. Of several, a sure one comes first, then the nearest to its middle, and then the upper. | alignment.stet |
| Any other winter can only match a near miss, which is a mark in clear summer ice within 5 mm of its cold part. | alignment.stet, core.stet |
| Near misses are paired in order of depth, so as to match the most winters, then use the most sure marks, and then be nearest to their bands' middles in all. | alignment.stet |
| Above the ash, a sure mark counts 1, and a doubtful one adds ½ to both the count and the margin. With no doubtful marks, there's no margin. | dating.stet |
| The dating error is the count less the winters above the ash. It equals extra marks minus missed winters exactly, with each half slip as ½. | dating.stet |
| If every sure mark matches a winter, and every winter above the ash has a mark in its cold part or forgives one, the true age is within the margin. | dating.stet |
| A count is sound just when it has no whole slip, and the true age is then within its margin. Any other is lucky just when the true age is within its margin. | dating.stet |
| Each extra mark and each missed winter, whole or half, is one slip, and the slips are in order of depth. | dating.stet |
| At each slip, the error so far is the extra marks less the missed winters down to there, and the margin so far is ½ for each half slip. The last slip has the whole count's error and margin. | dating.stet |
| An extra mark has the year and cause of the ice at its depth. A missed or half missed winter has its own, and one that's faint is always called faint. | dating.stet |
| One sure mark for each winter above the ash, and no others, is a perfect count. Each can be anywhere in its winter's cold part, or be a near miss above the ash. | dating.stet |
| The layers run from the surface with no gaps. Each is at least 12 mm thick, and its cold part is its lower six tenths, to the millimeter. At least five winters lie above the ash. | core.stet |
| From any view, zooming in nine times reaches full magnification. There, any winter can be brought into view, and its year is at least 24 pixels wide, but for rounding. This covers windows from 160 to 100,000 pixels wide. | lens.stet |
| No two marks share a depth. Adding, removing or moving one leaves the rest alone, and one that's dropped on another stays where it was. Only a switch changes a mark's doubt, and only that mark's. | marks.stet |
| The next doubt after a depth is the nearest doubtful mark below it, or else the top one. | marks.stet |
| A dragged mark ends between the surface and the ash. Unless one of those stops it or the ice moves, it goes the same way and as far as the pointer, to the nearest millimeter, wherever its flag is held. This covers a pointer within 100,000 pixels of the ice's left edge. | grip.stet |
| Starting with no marks, and with Doubt off, tapping the exact middle of each winter above the ash once gives a perfect count, in any order and at any magnification. | aim.stet |
| With Doubt off, a tap exactly on a mark removes it and no other. A tap on the exact middle of one band, true or false, never removes a mark from the exact middle of another. | aim.stet |
| A tap on the ice removes at most one mark, which is within its reach. It only makes one where it lands, and never below the ash. Which mark it picks doesn't give away which bands are winters. | aim.stet |
| With Doubt on, a tap on the ice loses no mark. It switches the one that it would have removed, or makes a doubtful one where it would have made a sure one. With Doubt off, it changes no mark's doubt, and makes only sure ones. | aim.stet |
| Saving one core's count leaves every other core's alone. A saved count gives back just its marks between the surface and the ash, each with its doubt. | notebook.stet |
| A save goes ahead just when the count that it's meant to replace hasn't changed. | notebook.stet |
| Clear and Count it again only wipe a count after a yes to a question about that count. They save nothing else, unless it's by Bring them back. | app.stet, desk.stet |
| Given the cores that have been used, a new one is none of them, unless its site has no other. | sites.stet |
| The code in a link reads back as the same site and number. | sites.stet |

**Where the proofs stop:**

- They cover the rules, and not what's drawn. Apart from the question before a wipe, they don't show
  that a button, a key or a gesture reaches the right rule. Nor do they rule out a crash or a hang.
- "Exact middle" means to the millimeter. If a mark is off its band's middle, a tap on the next band
  may remove it and make none. That can happen to a mark that would have been forgiven.
- The rules about saving cover the counts that the page has read and hands to the browser. They don't
  show that the browser keeps them, and an entry that can't be read is left out of the next save.

**Only tested:**

- That a label always gives the same ice. A checksum pins the layers, the false bands and the ash of
  all 39,996 cores. For one core at each site, tests also pin its cloudiness and specks, and open an
  old link and an old save in the browser.
- How far a mark reaches, turning a pointer's place into a depth, telling a double tap from two
  taps, and which flag is pressed. So it's only tested that the pace of tapping doesn't matter.
- Telling a drag from a tap, and where a mark goes if the ice moves during its drag.
- Whether a tap makes a mark when it, or any earlier mark, is off the middle of a band.
- That a count with no forgiven mark gets the same slips and verdict as before there was
  forgiveness, and one with no doubtful marks either, as before there was doubt. Checksums pin those
  of 400 counts each.
- Who wins a tie between near misses, that pairing them out of order would do no better, and that a
  missed winter never has an extra mark that it could forgive.
- How halves are written, the words of the verdict and the logbook, and the tally's range of years.
- That the Doubt button, D, Space and a tap on a flag each reach the right rule, that a dated count
  refuses them, and where Next doubt starts from.
- Just where in its cold part a winter's middle lies.
- Reading the saved text, Undo and Redo, that each save or wipe names the count that the person saw,
  and that New core treats all those in the logbook as used.
- That with one tab open, every answer does what its question says and no other tab is blamed. Each
  kind of question is overlapped with two notices' Bring them back, for every run of answers.
- The words of the question before a wipe, its keys, double presses on it, and that Keep them leaves
  Undo and the report alone.
- That the buttons, keys and gestures scroll and magnify by sensible amounts, and that each winter is
  cloudier than the ice beside it. Both are tried on samples of the cores.
- The years on the flags and under the ice, the ash's tag, the rulers and the chart's axes. Tests
  read back their words and places, and look for the real pen's ink on a flag and on the axis.
- That the pictures come back. test/graphics_restart.py ends Chromium's graphics process, and
  compares every canvas before and after, on two cores and at each step of magnification.
- Telling a swipe on the strip from a tap or a drag, by finger. No test uses a pen.
- That the slip buttons stay put and no table is cut off, at a sample of widths from 320 pixels up.
- All else that the page shows and does. Page tests read back its figures and lists and the pixels
  of its canvases, and try the mouse, touch, the keys, links, saving and three tabs at once.

**Checked as it runs:** that a link or a saved entry names a real site, and a number from 1 to 9999.

## The code

| In site/src | Files |
|-|-|
| The rules, with no vars or views | sites, core, magnification, years, marks, aim, grip, alignment, dating, notebook, lens, wording |
| What the ice looks like | ice, specks |
| The page's state | desk, viewer |
| Painting | canvas, colors, instruments, and the three that end in _picture |
| Views and their handlers | app and the rest |

A link or a saved count holds only a core's site and number. So a change to how core.stet draws its
random numbers changes the ice under everyone's saved marks, and core.tests then fails.

Words reach a canvas through the port `Lettering`, in canvas.stet, so that tests can read them.

The page uses Stet's look, icons, dialog, toasts, shortcuts, data_table, undo, gestures and
zoomable's buttons. It leaves `Zoomable` itself, which scales a finished picture in both directions,
since the core is stretched only along its length and is shaded afresh as it's magnified. It leaves
tooltips too, since its main buttons have words wherever there's room for them.
