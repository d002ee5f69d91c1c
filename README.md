# Count the Winters

Glacier ice records its years as cloudy and clear bands. This page drills a made-up core, and asks
you to date a buried streak of ash by marking every winter above it. Deeper years are thinner, some
winters are faint, and summer melts and trains of bubbles pass for winters. When you hand in your
count, it lines your marks up with the true winters, explains each slip, and charts how the error
built up with depth.

## Using it

- **Click or tap** a band to mark it, and a mark to remove it. Drag a mark by its flag to move it.
- **Drag the ice,** turn the wheel or use the strip below it to go deeper. To magnify, pinch, hold
  Ctrl with the wheel, or press the + button. **Keys** shows how to count with a keyboard.
- **Date the ash** when you reach it. Then step through your slips, or click one in the chart.
- **New core** offers four sites, from about 20 years to about 100. **Copy link** shares the same
  ice, and the **Logbook** has your counts, which are kept in this browser.

It's written in Stet, whose pages are experimental, and has only been tried in Chromium. The ice is
invented too: a real glacier takes hundreds of meters to thin as much as these do in a few.

    stet run --watch                 # serves the page, and needs Node 22.15 or later
    stet prove --thorough
    stet test --thorough --scripts   # needs Chromium

## The rules

The brief leaves a few things open, which are settled like this:

- A mark can match a winter if it's in the cold part of that year, the lower six tenths of its
  layer. If several are, the nearest to the band's middle matches, and the upper one wins a tie.
- On the ice, you're on the nearest mark if you're within 10 pixels of it by finger, 5 by mouse or 3
  by Space, but **a mark never reaches more than half as far as its next band.** That's the second
  nearest band to the mark, since the nearest is its own. False bands count just as winters do, so
  this gives nothing away. A flag can be tapped or dragged anywhere on its width.
- A quick second click or tap is ignored if it's on the first, by that same rule. So a double tap
  makes one mark, or removes one.
- Only what's above the ash counts, and a mark below it is refused.
- The error is the counted age less the true one, so a positive error makes the ash too old.
- A year is too thin to see if it would be under 24 pixels wide at full magnification, which is 2
  pixels to a millimeter.

**Proved,** for every core and any marks:

| Rule | In site/src |
|-|-|
| Each mark matches at most one winter, and each winter at most one mark. Every other mark is extra, and every other winter is missed. | alignment.stet |
| A mark only matches in the cold part of a year, and a winter with a mark there is never called missed. | alignment.stet |
| The dating error, which is the marks above the ash less the winters above it, equals extra marks minus missed winters exactly. | dating.stet |
| There are as many slips as extra marks and missed winters together, and their running error ends at the dating error. | dating.stet |
| Every layer is thick enough to span 24 pixels at 2 pixels to a millimeter, and at least five winters lie above the ash. | core.stet |
| Marks stay in order and distinct. Adding or removing one leaves the rest alone, and moving one never changes their number. | marks.stet |
| Aiming at the middle of one band, true or false, never picks the mark at the middle of another, and aiming exactly at a mark picks that one. Both hold at any magnification. | aim.stet |
| Writing one core's entry in the notebook keeps every other core's. | notebook.stet |

**Only tested:**

- That the nearest mark is the one that's matched, which is compared with a plain search.
- How far a mark reaches, turning a pointer's place into a depth, and telling a double tap from two
  taps. So it's only tested that tapping every winter, at any pace, gives a perfect count.
- Each slip's depth, year and cause, and the running error before the last slip.
- That the lens reaches full magnification on every layer, and that each winter is cloudier than the
  ice beside it. Both are tried on samples of the cores.
- What the page shows and does. Page tests read back its figures and lists and the pixels of its
  canvases, and try the mouse, touch, the keys, links, saving and two tabs at once.

The lettering on the canvases, such as the years on the flags, has only been checked by eye.

## The code

| In site/src | Files |
|-|-|
| The rules, with no vars or views | sites, core, magnification, marks, aim, alignment, dating, notebook, lens, wording |
| What the ice looks like | ice, specks |
| The page's state | desk, viewer |
| Painting | canvas, colors, instruments, and the three that end in _picture |
| Views and their handlers | app and the rest |

A link or a saved count holds only a core's site and number. So a change to how core.stet draws its
random numbers changes the ice under everyone's saved marks.

The page uses Stet's look, icons, dialog, toasts, shortcuts, data_table, undo, gestures and
zoomable's buttons. It leaves `Zoomable` itself, which scales a finished picture in both directions,
since the core is stretched only along its length and is shaded afresh as it's magnified. It leaves
tooltips too, since its main buttons have words wherever there's room for them.
