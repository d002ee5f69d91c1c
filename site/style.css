@import "stet/look";

@palette { color: #6fc3e0 }

/* The page is always dark, as a room with a light table is. src/colors.stet has these too. */
:root {
  --night: #07131d;
  --mark: #ffd166;
  --ash: #d9a273;
  --found: #7fe0b4;
  --extra: #ff8a70;
  --missed: #c3a6ff;
  --ice: #6fc3e0;
  --font-heading: "Iowan Old Style", "Palatino Linotype", Palatino, Georgia, serif;
  --gutter: 36px;
}

/* The look's dark grays become blues. */
:root:has(.dark) {
  --background: #0c1d2a;
  --card: #122838;
  --popover: #122838;
  --border: #25404f;
  --muted: #183245;
  --secondary: #183245;
  --accent: #1b384d;
  --muted-foreground: #9db7c6;
}

.masthead {
  display: flex;
  flex-wrap: wrap;
  align-items: center;
  gap: 0 1.25rem;
  padding: 0.75rem var(--gutter);
  border-bottom: 1px solid var(--border);

  h1, p { margin: 0 }
  h1 { display: flex; align-items: center; gap: 0.5rem; font-size: 1.5rem }
  h1 svg { color: var(--ice) }
}

.headline {
  display: flex;
  flex-wrap: wrap;
  align-items: center;
  gap: 0.25rem 2.5rem;
  min-height: 5.625rem;
  padding: 0.75rem var(--gutter);

  h2 { margin: 0; font-family: var(--font-heading); font-size: clamp(1.5rem, 2.6vw, 2.125rem); font-weight: 500 }
  p { flex: 1 1 20rem; margin: 0; max-width: 46rem; color: var(--muted-foreground); font-size: 0.9375rem }
}

.unbroken { white-space: nowrap }

#verdict { display: block; color: var(--foreground) }

.lab .ash { color: var(--ash) }
.lab .found { color: var(--found) }
.lab .extra { color: var(--extra) }
.lab .missed { color: var(--missed) }

/* The three figures read as a sum: extra marks − missed winters = dating error. */
.sum {
  display: flex;
  flex-wrap: wrap;
  justify-content: end;
  gap: 0 1.75rem;
  margin: 0;

  /* The labels wrap first, so the sum only takes two lines if the figures themselves don't fit. */
  div { flex: 1 1 min-content; max-width: max-content }
  div { position: relative; display: flex; flex-direction: column-reverse; justify-content: start; text-align: center }
  dt { color: var(--muted-foreground); font-size: 0.8125rem; font-weight: 400 }
  dd { margin: 0; font-size: 2rem; font-weight: 600; line-height: 2.25rem }
  div::before { position: absolute; inset: 0 auto auto -1.3rem; font-size: 1.5rem; line-height: 2.25rem }
  div:nth-child(2)::before { content: "−" }
  div:nth-child(3)::before { content: "=" }
}

/* The light table */

#bench { background: var(--night); border-block: 1px solid var(--border) }

canvas { display: block; width: 100%; user-select: none; -webkit-tap-highlight-color: transparent }

#ice { height: clamp(300px, 100svh - 410px, 480px); cursor: crosshair; touch-action: pan-y }

#ice:focus-visible { outline: 1px solid var(--ice); outline-offset: -1px }

#overview { height: 54px; margin-top: 4px; cursor: ew-resize; touch-action: pan-y }

.toolbar {
  display: flex;
  flex-wrap: wrap;
  align-items: center;
  gap: 0.5rem 1.25rem;
  padding: 0.625rem var(--gutter) 0.75rem;

  p { margin-block: 0 }
}

.zoom > div { position: static; display: flex; flex-direction: row }

/* Its width is fixed, so that magnifying moves nothing else. */
#magnification { width: 2.5rem; text-align: start }

.stepper { display: flex; flex: 1 1 27rem; flex-wrap: wrap; align-items: center; gap: inherit }

/* The captions lie on top of one another. */
.captions {
  display: grid;
  flex: 1 1 11rem;
  align-items: center;
  font-variant-numeric: tabular-nums;
  text-align: end;

  p { grid-area: 1 / 1 }
  .unseen { visibility: hidden }
}

.editing { --gap: 0 }

#doubt[aria-pressed="true"] { background: var(--mark); color: var(--night) }

#tally {
  color: var(--muted-foreground);

  strong { color: var(--mark); font-size: 1.125rem }
}

/* Beneath the light table */

main { padding-bottom: 1rem }

.part {
  margin-top: 1rem;

  > :not(canvas) { margin: 0 var(--gutter) }
  > h2 { margin-bottom: 0.375rem; font-family: var(--font-heading); font-size: 1.25rem }
}

#chart { height: 198px; cursor: pointer }

/* A table's long words wrap, so that it never has to be scrolled sideways. */
#slips td:nth-child(3), #logbook td:last-child { white-space: normal }

.guide {
  display: grid;
  grid-template-columns: repeat(4, 1fr);
  gap: 1.25rem;
  padding: 1.125rem var(--gutter) 0;

  .part + & { margin-top: 1rem }
  article { display: grid; grid-template-columns: 80px 1fr; gap: 0.875rem }
  canvas { height: 120px; border-radius: 6px }
  small { font-size: 0.75rem; font-weight: 700; letter-spacing: 0.08em; text-transform: uppercase }
  h2 { margin: 0 0 0.125rem; font-family: var(--font-heading); font-size: 1.1875rem }
  p { margin: 0; font-size: 0.8125rem }
}

/* Dialogs */

#logbook { width: min(42rem, 100vw - 2rem); max-width: none }

.sites {
  --gap: 0.5rem;

  button {
    display: grid;
    grid-template-columns: 1fr auto;
    gap: 0.25rem;
    width: 100%;
    padding: 0.75rem 1rem;
    border: 1px solid var(--border);
    border-radius: var(--radius);
  }

  button:hover { border-color: var(--ice); background: var(--accent) }
  strong { font-family: var(--font-heading); font-size: 1.1875rem }
  small { grid-column: 1 / -1 }
}

@media (width >= 1100px) {
  .sum { margin-inline-start: auto }

  /* The field guide sits beside the list of slips, to explain them. */
  main:has(#slips) {
    display: grid;
    grid-template-columns: minmax(0, 1fr) 26rem;
    align-items: start;

    > :not(.guide, :has(#slips)) { grid-column: 1 / -1 }
    .guide { grid-template-columns: 1fr }
    .guide canvas { height: 88px }
  }
}

@media (width < 1100px) {
  .guide { grid-template-columns: 1fr 1fr }
}

@media (width < 720px) {
  :root { --gutter: 16px }

  /* These buttons show only their icons, and keep their words for screen readers. */
  :is(.masthead, .editing) .ghost span { position: absolute; clip-path: inset(50%); width: 1px; overflow: hidden }

  .masthead { column-gap: 0 }
  .masthead h1 { width: 100% }
  .masthead .row { --gap: 0 }
  .editing { flex-grow: 1; justify-content: space-between }
  #tally { order: 1; flex: 1 1 11rem; min-height: 3rem; align-content: center }
  #tally + * { order: 2 }
  .captions { text-align: start }
  .guide { grid-template-columns: 1fr }
  .guide canvas { height: 96px }
  #ice { height: clamp(300px, 100svh - 480px, 400px) }

  /* A slip has its figures on one line and what happened on the next, and so do the headings. */
  #slips {
    font-size: min(0.875rem, 3.6vw);

    table, thead, tbody { display: block; min-width: 0; font-size: inherit }
    tr { display: grid; grid-template-columns: repeat(3, 1fr); height: auto; padding-block: 0.375rem; border-bottom: 1px solid var(--border) }
    th, td { width: auto; min-width: 0; height: auto; padding: 0; border: 0; background: none; box-shadow: none; white-space: nowrap }
    :is(th, td):first-child { justify-self: start }
    :is(th, td):nth-child(3) { grid-area: 2 / 1 / auto / -1 }
    button { font-size: inherit }
    th span { white-space: normal }
  }
}

/* A phone has no keys, but a narrow window may. */
@media (width < 720px) and (pointer: coarse) {
  .lab .keys { display: none }
}
