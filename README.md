# Count the Winters

Glacier ice records its years as cloudy and clear bands. This page drills a made-up core, and asks
you to date a buried streak of ash by marking every winter above it. Deeper years are thinner, some
winters are faint, and summer melts and trains of bubbles pass for winters. When you hand in your
count, the page explains each **slip,** which is an extra mark or a missed winter, and charts how the
error built up with depth.

## A first count

You need Stet, and Node 22.15 or later. Start the page from this folder:

    stet run

1. Open <http://127.0.0.1:8080/?core=halcyon-1>. On a first visit, the ice has no marks.
2. Click the first two cloudy bands, at 0.13 m and 0.30 m on the ruler. The tally below the ice
   reads "2 winters marked, back to the summer of 2024".
3. Press **Date the ash**. You've stopped well short of it, so the page asks "Date the ash already?"
4. Press **Date it anyway**. The heading becomes "The ash fell in 2003", and the verdict is:

   > You said 2024, which makes it 21 years too young. You found 2 of the 23 winters.

**Next slip** then takes you to each winter that you missed, and **Count it again** starts over.

## Counting a whole core

- **Click or tap** a band to mark it, and a mark to remove it. Drag a mark by its flag to move it.
  The field guide below the ice shows which bands to mark.
- **Drag the ice,** turn the wheel or use the strip below it to go deeper. To magnify, pinch, hold
  Ctrl with the wheel, or press the + button. **Keys** shows how to count with a keyboard.
- Turn on **Doubt** for a band that you can't decide about, which then counts as half a year, give or
  take a half. **Next doubt** takes you back to each of those.
- **Date the ash** when you reach it. Then step through your slips, or click one in the chart.
- **New core** offers four sites, from about 20 years to about 100. **Copy link** shares the same
  ice, and the **Logbook** has your counts, which are kept in this browser.

## Limits

- Stet's pages are experimental, and this one has only been tried in Chromium.
- The ice is invented. A real glacier takes hundreds of meters to thin as much as these do in a few.
- A browser that's killed may lose its last minute of marks.
- A damaged entry in the save is dropped without a word. The page only warns if it can read nothing.
- The plain address opens the core that was worked on last, in any tab. So a reload, or Back after
  one, can show a different core. A link from **Copy link** always opens the same one.
- A tap on the next band may remove a mark that's off its own band's middle, and make none. That can
  happen to a mark that would have been forgiven.
- A doubtful flag reaches as far as a year's flag does, so a tap just beside it is a tap on it.
- A slanted swipe that starts on the ice itself may shift it a little before the page scrolls.
- A very short window, such as a phone on its side, may need scrolling between the ice and its
  buttons.
- The D key needs a keyboard layout that has that letter.

## The rules

These settle what SPEC.md leaves open.

### The ice

- Each year is a layer, and its winter's **cold part** is the lower six tenths of it.
- A year is too thin to see if it would be under 24 pixels wide at full magnification, which is 2
  pixels to a millimeter.
- A train of bubbles is only a haze up to 50% magnification, which is the most that a core opens at.
  Its specks come out between there and 80%, and the field guide always shows them.

### Making and moving marks

- Only the ice above the ash counts, and a mark below it is refused. A dated count can't be changed.
- You're on the nearest mark if you're within 10 pixels of it by finger, 5 by mouse or 3 by Space,
  but **a mark never reaches more than half as far as its next band.** That's the second nearest
  band to the mark. False bands count just as winters do, so this gives nothing away.
- A quick second tap is ignored if it's on the first by that same rule, so a double tap makes or
  removes one mark. One that began off the ice, as in a dialog, does neither. A tap on ice that's
  still coasting only stops it.
- A flag can be tapped or dragged anywhere on its width, even where it hangs over other marks. Those
  are taken by their points, just below it. A press that barely moves is a tap.
- Wherever its flag is held, a dragged mark moves as far along the ice as the pointer has, to the
  nearest millimeter, and is drawn there. That includes any ice that's scrolled or magnified past
  the pointer. The mark stops at the surface and just above the ash, and stays where it was if it's
  dropped on another.

### Doubt

- A sure mark counts 1 and a doubtful one ½, and the count's **margin** is ½ for each doubtful mark.
  Halves are never rounded.
- While Doubt is on, a tap that would make a mark makes a doubtful one, and a tap that would remove
  one switches its doubt. D always does that at the hairline, and Space never does.
- A mark keeps its doubt when it's dragged, saved or brought back. A save that lists no doubts has
  only sure marks.
- Next doubt centers the first doubtful mark that's deeper than where it last stopped, or else the
  top one, and leaves the magnification alone.
- A reload, a change of core or a dating turns Doubt off, and starts Next doubt from the top.

### Matching marks to winters

- A winter matches a mark in its cold part. If there are several, a sure one comes first, then the
  nearest to the band's middle, and then the upper.
- A winter above the ash with no mark there **forgives a near miss,** which is a mark in clear summer
  ice within 5 mm of its cold part. So a cold part from 1460 to 1483 mm forgives marks from 1455 to
  1488 mm, however they were made. A mark in a summer with a melt or bubbles, or in another winter's
  cold part, is never forgiven.
- Winters and near misses are paired in order of depth, in the way that matches the most winters,
  then uses the most sure marks, and then has its marks nearest to their bands' middles in all. The
  upper mark or winter wins a tie.
- A forgiven mark is a match like any other, in every saved count too. It stays where it was put, and
  nothing shows that it will be forgiven until the dating.

### Slips and the verdict

- The error is the counted age less the true one, so a positive error makes the ash too old.
- A doubtful mark is half a slip, at its own depth. If it matches a winter, that winter is half found
  and half missed, and the slip has the winter's year and cause. Otherwise the mark is half extra. It
  counts ½ in the sum and the error so far, but as one slip to look at and one in the logbook.
- A missed winter that's faint is called "a faint winter", **even if it's squeezed too.** Any other
  is called squeezed if its own year or the one below is lean, and otherwise plain.
- The table below gives the outcomes. How far too old or young it is goes by the count
  itself, and not by the margin's edge.

| The count has | With no margin, it's | With a margin, it's |
|-|-|-|
| No whole slip | Perfect | Sound |
| A whole slip, and an error no bigger than its margin | Right by luck | Within the margin by luck |
| A bigger error | Too old or too young | Outside the margin |

### Questions, Undo and other tabs

- **Clear and Count it again always ask first,** naming the core and how many marks would go. Escape
  keeps them, as does Enter pressed straight away, and keeping them changes nothing. A double click
  or tap never answers its own question.
- A drag, a switch of doubt and Clear are each one step of Undo. A tab loses its Undo at a reload, a
  change of core or a dating, and when another tab changes the same core's marks.
- After Count it again, Bring them back is offered for ten seconds. It asks first if there are new
  marks.
- **A save replaces only the count that you saw.** If another tab has changed it, then Wipe them,
  Date it anyway and Replace them do nothing, and the page says why. A click in a tab that's out of
  date just brings it up to date. A count that was changed and then put back is the same count.
- **Questions take turns.** If Bring them back is pressed during one, it waits for the answer, and
  then asks about the count that's there, dated or not. It only goes ahead at once if the question
  is about another core, and its own has no count to replace.
- A tab doesn't change a count while it's asking about it, so a flag that's let go behind the
  question goes back to where it was.

### The screen

- A sure flag's year is 2026 less the count above it. A doubtful flag is narrower than a year's, and
  one with a half year is wider. A flag is left out if it would overlap the one above it.
- A doubtful mark is dashed, with or without its flag. Its slip has a hollow tag, and is a ring in
  the chart. The line under a winter spans just its cold part.
- On the strip, a finger or a pen moves the ice once it has gone over 15 pixels sideways, and
  farther that way than up or down. One that lifts within 15 pixels centers the ice there, and a
  swipe up or down only scrolls the page. The mouse moves the ice as it's pressed.
- In any window from 320 pixels wide, the slip buttons keep their places, their caption has room for
  the longest, and the list of slips and the logbook show every column whole. Words wrap if need be,
  and on a phone a slip's cause goes below its figures, under one set of headings.
- The slip buttons never scroll the page, but choosing a slip in the list or the chart scrolls the
  ice into view.
- After the browser's graphics restart, every picture comes back by itself.

## What is proved, and what is only tested

    stet prove --thorough
    stet test --thorough --scripts   # needs Chromium and Python 3

### Proved

These hold for every core and any marks.

| Rule | In site/src |
|-|-|
| The layers run from the surface with no gaps. Each is at least 12 mm thick, and its cold part is its lower six tenths, to the millimeter. At least five winters lie above the ash. | core.stet |
| From any view, zooming in nine times reaches full magnification. There, any winter can be brought into view, and its year is at least 24 pixels wide, but for rounding. This covers windows from 160 to 100,000 pixels wide. | lens.stet |
| No two marks share a depth. Adding, removing or moving one leaves the rest alone, and one that's dropped on another stays where it was. Only a switch changes a mark's doubt, and only that mark's. The next doubt after a depth is the nearest doubtful mark below it, or else the top one. | marks.stet |
| A tap on the ice removes at most one mark, which is within its reach. It only makes one where it lands, and never below the ash. Which mark it picks doesn't give away which bands are winters. | aim.stet |
| With Doubt off, a tap makes only sure marks, changes no mark's doubt, and removes a mark that it's exactly on. A tap on the middle millimeter of one band, true or false, never removes a mark from the middle of another. From no marks, one tap on the middle of each winter above the ash gives a perfect count, in any order and at any magnification. | aim.stet |
| With Doubt on, a tap on the ice loses no mark. It switches the one that it would have removed, or makes a doubtful one where it would have made a sure one. | aim.stet |
| A dragged mark ends between the surface and the ash. Unless one of those stops it or the ice moves, it goes the same way and as far as the pointer, to the nearest millimeter, wherever its flag is held. This covers a pointer within 100,000 pixels of the ice's left edge. | grip.stet |
| Each mark matches at most one winter, and each winter at most one mark. Every other mark is extra, and every other winter above the ash is missed. A doubtful mark is always half a slip, and a sure one never is. | alignment.stet |
| A winter above the ash with marks in its cold part gets the best of them, as the rules rank them. Any other can only match a near miss, within 5 mm and in clear summer ice. | alignment.stet, choices.stet, core.stet |
| Near misses are paired in order of depth, so as to match the most winters, then use the most sure marks, and then be nearest to their bands' middles in all. | alignment.stet, matching.stet |
| Above the ash, a sure mark counts 1, and a doubtful one adds ½ to both the count and the margin. The error is the count less the winters above the ash, and equals extra marks minus missed winters exactly, with each half slip as ½. | dating.stet |
| Each extra mark and each missed winter, whole or half, is one slip, in order of depth. Each slip has the error and the margin down to there, and the last has the whole count's. | dating.stet |
| An extra mark has the year and cause of the ice at its depth. A missed or half missed winter has its own, and one that's faint is always called faint. | dating.stet |
| Every count turns out as the table of outcomes says, and a perfect or sound one has the true age within its margin. A count is perfect just when it has no slips. | dating.stet |
| One sure mark for each winter above the ash, and no others, is a perfect count. Each can be anywhere in its winter's cold part, or be a near miss above the ash. | dating.stet |
| If every sure mark matches a winter, and every winter above the ash has a mark in its cold part or forgives one, the true age is within the margin. | dating.stet |
| A save goes ahead just when the count that it's meant to replace hasn't changed, and it leaves every other core's alone. A saved count gives back just its marks between the surface and the ash, each with its doubt. | notebook.stet |
| Clear and Count it again only wipe a count after a yes to a question about that count. They save nothing else, unless it's by Bring them back. | app.stet, editing.stet, questions.stet |
| The code in a link reads back as the same site and number. Given the cores that have been used, a new one is none of them, unless its site has no other. | sites.stet |

The proofs cover the rules, and not what's drawn or worded. Apart from the question before a wipe,
they don't show that a button, a key or a gesture reaches the right rule, and they don't rule out a
crash or a hang. Those about saving cover the counts that the page has read and hands to the browser,
and don't show that the browser keeps them.

### Only tested

- **The ice.** A checksum shows that each of the 39,996 labels always gives the same layers, false
  bands and ash. For one core at each site, tests also pin the cloudiness and the specks, and open a
  link and a save in the browser. Samples show that each winter is cloudier than the ice beside it,
  and where its middle lies.
- **Taps and drags.** Tests cover how far a mark reaches, which depth or flag is pressed, and what a
  tap does off the middle of a band. They also cover telling a tap from a double tap, a drag or a
  swipe, dragging while the ice moves, scrolling and magnifying. No test uses a pen.
- **Matching.** Tests show who wins a tie between near misses, that pairing them out of order would
  do no better, and that a missed winter never has an extra mark that it could forgive. Three
  checksums pin the dating of 400 counts each.
- **Saving and questions.** Tests cover reading the saved text, Undo and Redo, that each save names
  the count that you saw, and that New core avoids those in the logbook. They try each question's
  words, keys and double presses, and overlap it with two notices for every run of answers.
- **What's shown.** Tests read back the verdict, the tally, the lists, and the words and pixels on
  the canvases. They try the mouse, touch, the keys, Doubt, links, three tabs at once, and a sample
  of widths from 320 pixels up. test/ctrl_wheel.py magnifies with the wheel, and
  test/graphics_restart.py compares every canvas before and after a restart of Chromium's graphics.

The page checks as it runs that a link or a saved entry names a real site, and a number from 1 to
9999.

## The code

| In site/src | The .stet files |
|-|-|
| The core and the view of it | sites, core, magnification, lens |
| Marks, and aiming at them | years, marks, aim, tools, tap_filter, grip |
| From marks to a verdict | pairing, choices, matching, alignment, dating, wording |
| The saved counts | notebook, saving |
| The rest of the page's state | desk, editing, history, questions, viewer |
| What the ice looks like | ice, specks |
| Painting | canvas, colors, slip_style, instruments, ice_picture, marks_picture, table_picture |
| Views and their handlers | app and the rest |

Most tests are beside their code, in a .tests file of the same name. layout.tests checks that
everything fits the window, and helpers.tests has the steps that tests share. Spec functions and the
tests' slow models are kept apart from the code that they check, so that one mistake can't change
both.

A link or a saved count holds only a core's site and number. So a change to how core.stet draws its
random numbers changes the ice under everyone's saved marks, and core.tests then fails.

Words reach a canvas through the port `Lettering`, in canvas.stet, so that tests can read them.

The page uses Stet's look, icons, dialog, toasts, shortcuts, data_table, undo, gestures and
zoomable's buttons. It leaves `Zoomable` itself, which scales a finished picture in both directions,
since the core is stretched only along its length and is shaded afresh as it's magnified. It leaves
tooltips too, since its main buttons have words wherever there's room for them.
