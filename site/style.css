@import "stet/look";

/* Garden greens on warm paper, with large type and room to press, since most buyers are over 70. */
@palette { color: #2f6b4f; gray: warm }

:root {
  --font-size: 1.0625rem;
  --font-heading: "Iowan Old Style", "Palatino Linotype", Palatino, Georgia, serif;
  --spacing: 4.5px;
  --radius: 0.625rem;
}

/* Gaps do the spacing everywhere. */
:where(.card, .explorer, .offer-heading) :where(h2, h3, p, dl, ul), .offer-heading { margin-block: 0 }

h1 { font-size: clamp(1.75rem, 4vw, 2.25rem) }
h2 { font-family: var(--font-heading); font-size: 1.55rem }
h3 { font-size: 1.25rem }

/* A name may have no spaces, and still has to fit on a phone. */
h1, h2, p, .stretch, .field-error, .toast { overflow-wrap: anywhere }

/* The top bar and the menu. They grow to hold their names, and one that could grow tall scrolls
   away with the page, so that it can't cover the year. site/src/layout.stet decides which are
   .crowded or a .long-menu, by limits that depend on the sizes here. */
.shell { --under-bar: 3.75rem }
.shell > header { height: auto; min-height: 3.5rem }
.brand { font-family: var(--font-heading); line-height: 1.1 }
.me { display: flex; align-items: center; gap: 0.5rem; color: inherit; text-decoration: none }
.person { min-width: 0; max-width: 100%; line-height: 1.1; white-space: normal; overflow-wrap: break-word }

@media (width > 48rem) {
  .shell .places { flex: none }
  .person { max-width: 16vw }
  .crowded { --under-bar: 0px }
  .crowded > header { position: static; padding-block: 0.5rem }
  .crowded .places { flex: 1 1 0; flex-wrap: wrap; min-width: 0 }
  .crowded .places a { max-width: 100% }
  .crowded .places .person { max-width: none }
}
@media (48rem < width <= 72rem) {
  .crowded > header { flex-wrap: wrap }
  .crowded .places { order: 1; flex-basis: 100% }
  .crowded .me .person { max-width: 32vw }
}
@media (width <= 48rem) {
  .shell > header { min-height: 3.25rem }
  .shell .places { height: auto; min-height: 3.5rem }
  .shell .places a { min-width: 0; text-align: center }
  .long-menu { --under-bar: 0px; padding-bottom: 0 }
  .long-menu > header { position: static; flex-wrap: wrap; padding-top: 0.5rem }
  .long-menu .brand { flex: 1 1 0 }
  .long-menu .places { position: static; order: 1; flex: 1 1 100%; flex-wrap: wrap; min-width: 0 }
  .long-menu .places a { flex: 1 1 8rem; padding: 0.4rem }
}

/* Signing in */
.welcome {
  display: grid;
  grid-template-columns: repeat(auto-fit, minmax(min(22rem, 100%), 1fr));
  gap: 2.5rem;
  align-content: center;
  align-items: center;
  max-width: 64rem;
  min-height: 100dvh;
  margin-inline: auto;
  padding: 2rem 1.25rem;
}
.welcome h1 { font-size: clamp(2.25rem, 5vw, 3.25rem) }
.lead { color: var(--muted-foreground); font-size: 1.35rem }
.sign-in { width: 100%; max-width: 24rem; margin-inline: auto }
.signed-out { visibility: hidden }
.sign-in-again { width: 26rem; border: 0; background: none; box-shadow: none }
.sign-in-again[open] { display: grid; gap: 1rem }
.sign-in-again > .row { order: -1 }
.sign-in-again::backdrop { background: var(--background) }

/* An offer has the same color wherever it appears. */
.offer-a { --offer: light-dark(#1f66a8, #7db8f0) }
.offer-b { --offer: light-dark(#b4530a, #f2a35e) }
.offer-c { --offer: light-dark(#7b3f98, #cfa0ea) }
.offer-d { --offer: light-dark(#0d7770, #5fd0c5) }
.offer-e { --offer: light-dark(#b52a58, #f58fb0) }
.offer-f { --offer: light-dark(#66661a, #cbcb6b) }

.letter {
  display: inline-grid;
  place-items: center;
  flex: none;
  width: 1.7em;
  height: 1.7em;
  border-radius: 50%;
  background: var(--offer);
  color: var(--background);
  font: 700 0.95em/1 var(--font-sans);
  print-color-adjust: exact;
}

/* Offers */
.offer-cards { display: grid; grid-template-columns: repeat(auto-fill, minmax(min(19rem, 100%), 1fr)); gap: 1.25rem }
.offer { display: flex; flex-direction: column; gap: 1rem; break-inside: avoid }
.offer > footer { margin-top: auto }
.offer-heading { display: flex; align-items: center; gap: 0.75rem; overflow-wrap: anywhere }
.offer-heading .letter { font-size: 1.3rem }
.offer-heading hgroup { display: grid; gap: 0 }
.terms > div { display: flex; justify-content: space-between; gap: 1rem; padding-block: 0.4rem; border-top: 1px solid var(--border); font-size: 0.95rem }
.terms dt { flex: none; color: var(--muted-foreground); font-size: inherit }
.terms dd { margin: 0; text-align: end; font-variant-numeric: tabular-nums }
.inclusions { white-space: pre-line; overflow-wrap: anywhere; font-size: 0.95rem }

.offer-form { max-width: none }
.field-pairs { display: grid; gap: 1.25rem; align-content: start }
.whole-row { grid-column: 1 / -1 }
@media (min-width: 40rem) { .field-pairs { grid-template-columns: 1fr 1fr } }
.offer.expired { background: var(--muted) }
.offer.expired .letter { background: var(--muted-foreground) }

/* Comparing */
.privacy svg { display: inline; margin-inline-end: 0.4em; vertical-align: -0.15em }
.explorer { display: grid; grid-template-columns: minmax(0, 1fr); gap: 1.5rem }

.year-picker {
  display: flex;
  flex-wrap: wrap;
  align-items: center;
  gap: 0.25rem 2rem;
  padding: 0.75rem 1.25rem;
  border: 1px solid color-mix(in srgb, var(--primary) 30%, transparent);
  border-radius: var(--radius);
  background: var(--selected);
}
/* It stays under the top bar as the page scrolls, unless that would fill a short window. */
@media screen and (min-height: 36rem) {
  .year-picker { position: sticky; top: var(--under-bar); z-index: 3; box-shadow: 0 -0.75rem 0 0.1rem var(--background) }
  :root:has(.year-picker) { scroll-padding-top: 12rem }
}
.year-picker h2 { min-width: 11em; font-size: clamp(1.35rem, 3vw, 1.75rem); font-weight: 400 }
.year-picker strong { color: var(--primary-text) }
.slider-controls { display: flex; flex: 1 1 16rem; align-items: center; gap: 1rem }
.slider-controls input { flex: 1; min-width: 0 }
.slider-controls button { width: 2.75rem; height: 2.75rem; border-radius: 50% }

.guess-picker {
  display: grid;
  grid-template-columns: repeat(auto-fit, minmax(min(19rem, 100%), 1fr));
  align-items: end;
  gap: 0.75rem 2rem;
  padding: 0.75rem 1.25rem;
  border: 1px solid var(--border);
  border-radius: var(--radius);
  background: var(--card);
}
.guess { display: grid; gap: 0.25rem }
.guess p { display: flex; justify-content: space-between; align-items: end; gap: 0.5rem; font-size: 0.95rem }
/* Its width is fixed, so that the label doesn't wrap anew and move the buttons as they're pressed. */
.guess strong { flex: none; width: 3.25em; color: var(--primary-text); text-align: end }
.guess-note { display: flex; align-items: center; justify-content: space-between; gap: 1rem; color: var(--muted-foreground) }
.guess-note button { flex: none; min-height: 2.75rem }

/* The guesses stay in view with the year, where there's room for both above a chart. */
.pickers { display: contents }
@media screen and (min-width: 72rem) and (min-height: 44rem) {
  .pickers { display: grid; gap: 0.5rem; position: sticky; top: var(--under-bar); z-index: 3; background: var(--background) }
  .year-picker { position: static }
  :root:has(.year-picker) { scroll-padding-top: 18rem }
}

.outcomes { display: grid; grid-template-columns: repeat(auto-fit, minmax(min(19rem, 100%), 1fr)); gap: 1.25rem }
.outcome { display: grid; gap: 0.5rem; align-content: start; break-inside: avoid }
.outcome .letter { font-size: 1rem }
@media (min-width: 48rem) {
  .outcome:only-child { grid-template-columns: 1fr 1fr; column-gap: 4rem }
  .outcome:only-child .terms { grid-area: 1 / 2 / 3 }
}
.outcome.cheapest:not(:only-child) { outline: 2px solid var(--offer); outline-offset: -1px }
.money-back { color: var(--muted-foreground) }
.money-back strong { color: var(--foreground); font-size: 2rem; font-variant-numeric: tabular-nums; letter-spacing: -0.02em }
.verdict { display: flex; align-items: center; gap: 0.4em; color: var(--muted-foreground) }
.cheapest .verdict { color: var(--offer); font-weight: 700 }

.stretches { display: flex; flex-wrap: wrap; gap: 0.75rem }
.stretch { display: grid; flex: 1 1 14rem; gap: 0.35rem; justify-content: start; align-content: start; padding: 0.75rem 1rem; border: 1px solid var(--border); border-radius: var(--radius); text-align: start }
.stretch > span { display: flex; align-items: center; gap: 0.5rem }
.stretch[aria-pressed=true] { border-color: var(--ring); background: var(--selected) }
/* With forced colors, the look gives a pressed button the theme's text for a highlight. */
@media (forced-colors: active) { .stretch[aria-pressed=true] { border-color: Highlight; background: Highlight } }
.charts { display: grid; grid-template-columns: repeat(auto-fit, minmax(min(26rem, 100%), 1fr)); gap: 1.25rem }
.explorer [role=tabpanel] { padding: 0 }
/* A column is as wide as its longest figure needs, however long the offer's name is. */
.year-table table { table-layout: auto }
.year-table th { max-width: 7rem }
.year-table td.wrap { max-width: none; overflow-wrap: normal }
.year-table tr:has(.chosen-year) { --row-background: var(--selected); font-weight: 700 }
@media screen { .year-table { max-height: 28rem; isolation: isolate } }

/* Accepting. A refusal goes above the terms, so that scrolling to it shows them too. */
.accepting .form-error { order: -1; scroll-margin-top: 2rem }
/* A short window is wide, which leaves room for the price under the longest name. */
@media (max-height: 30rem) { .accepting { width: 44rem } }

/* The contract */
.contract { display: grid; grid-template-columns: repeat(auto-fit, minmax(min(19rem, 100%), 1fr)); gap: 1.5rem 4rem; align-items: center; border: 2px solid var(--primary) }
.contract > .stack { --gap: 0.5rem }
.seal { width: 3rem; height: 3rem; color: var(--primary-text) }

.assurances { display: grid; gap: 0.6rem; margin: 0; padding: 0; list-style: none }
.assurances li { display: flex; gap: 0.6rem; margin: 0 }
.assurances svg { flex: none; margin-top: 0.2em; color: var(--primary-text) }

.list li > div, .list li > div > * { white-space: normal; overflow-wrap: anywhere }
.stays li > button:first-child { min-width: 5.5rem }
.guessed { font-size: 0.95rem }
.save-stay { display: flex; flex-flow: row wrap; align-items: end; gap: 0.75rem; max-width: none }
.save-stay[hidden] { display: none }
.save-stay > button { align-self: end }
.save-stay > div { flex: 1 1 16rem }
@media print { .save-stay, .slider-controls, .guess-note button { display: none } }
