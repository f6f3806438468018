@import "stet/look";

@palette { color: #a32a1c; gray: warm }

/* The book is printed in black, with an ink for each job and red for where they collide. */
:root {
  --paper: #f6eeda;
  --light-paper: #fdf9ee;
  --ink: #2b2118;
  --faded: #6a5a45;
  --rule: #c9b894;
  --red: #a32a1c;
  --blue: #27507a;
  --blue-wash: #4b76a0;
  --ochre: #85600c;
  --ochre-wash: #cf9f38;
  --green: #2f6238;
  --font-sans: "Iowan Old Style", "Palatino Linotype", Palatino, Georgia, "Liberation Serif", serif;
  --font-heading: var(--font-sans);
  --radius: 2px;
}

html, body { background: #3a2c22 }

.job-a { --job-ink: var(--blue); --job-wash: var(--blue-wash) }
.job-b { --job-ink: var(--ochre); --job-wash: var(--ochre-wash) }

.book {
  /* Stet's table and toasts take their colors from these. */
  --background: var(--paper);
  --card: var(--light-paper);
  --popover: var(--light-paper);
  --accent: #e9dcbc;
  --muted: #efe4c8;
  --border: var(--rule);

  display: grid;
  grid-template-columns: minmax(0, 30rem) minmax(0, 1fr);
  align-items: start;
  column-gap: 2.5rem;
  max-width: 84rem;
  margin: 0 auto;
  padding: 1.25rem 3rem 3rem;
  background: var(--paper);
  box-shadow: inset 0 0 5rem #b8935244, 0 0 2rem #0008;
  color: var(--ink);
  font-size: 1.125rem;
  line-height: 1.5;
}

.title {
  grid-column: 1 / -1;
  margin-bottom: 1rem;
  padding-bottom: 0.35rem;
  border-bottom: 4px double var(--ink);
  text-align: center;
}

.title p { margin: 0; color: var(--faded); font-style: italic; text-wrap: balance }

.title nav {
  display: flex;
  flex-wrap: wrap;
  justify-content: center;
  gap: 0.1rem 1.25rem;
  margin-top: 0.5rem;
  padding-top: 0.35rem;
  border-top: 1px solid var(--ink);
  color: var(--faded);
  font-size: 1rem;
}

.title a { color: var(--ink); text-decoration: underline var(--rule) }
.example { counter-increment: example }
.example::before { content: counter(example, upper-roman) ". " }
.title a:is(:hover, [aria-current]) { color: var(--red); text-decoration-color: var(--red) }

h1 {
  margin: 0;
  font-size: clamp(1.25rem, 5.2vw, 2.2rem);
  font-weight: 400;
  letter-spacing: 0.14em;
  text-transform: uppercase;
}

h2 { margin: 0 0 0.4rem; font-size: 1.2rem; font-variant: small-caps; letter-spacing: 0.05em }

.jobs { display: grid; grid-template-columns: repeat(2, minmax(0, 1fr)); gap: 1.75rem }

/* A field is a blank left in the print, to be filled in with the job's ink. Several views draw
   fields, and :where lets their own sheets override this. */
:where(.question) :is(input, select) {
  width: 100%;
  min-width: 0;
  height: auto;
  min-height: 0;
  padding: 0;
  border: 0;
  border-radius: 0;
  background: none;
  box-shadow: none;
  color: var(--job-ink);
  font: inherit;
  font-weight: 700;
}

:where(.question) label {
  display: grid;
  grid-template-columns: 6em minmax(0, 1fr);
  align-items: baseline;
  gap: 0;
  color: var(--ink);
  font-size: 1rem;
  font-weight: 400;
  white-space: nowrap;
}

:where(.question) label :is(input, select) {
  grid-column: auto;
  padding-inline: 0.3rem;
  border-bottom: 1px dotted var(--faded);
  background: var(--light-paper);
  text-align: right;
}

@media (max-width: 30rem) {
  :where(.question) label { grid-template-columns: minmax(0, 1fr); line-height: 1.25 }
  :where(.question) label :is(input, select) { text-align: left }
}

.working {
  container-type: inline-size;
  padding-left: 2.5rem;
  border-left: 1px solid var(--rule);
}

.working p { margin: 0 0 0.6rem }
.name { color: var(--job-ink); font-weight: 700; overflow-wrap: anywhere }

/* The answer holds its height, with room for a round start, so that the working doesn't jump while
   an arc is dragged. */
.answer { min-height: 17rem; padding-bottom: 0.75rem; outline: none }
.answer h2, .answer strong { color: var(--red) }
.answer.is-clear :is(h2, strong) { color: var(--green) }
.answer .caution { margin-top: 0.6rem; font-style: italic }
.verdict { font-size: clamp(1.3rem, 4.6cqi, 1.85rem); line-height: 1.25; min-height: 2lh }

.article {
  display: grid;
  grid-template-columns: minmax(0, 1fr) 13rem;
  column-gap: 1.5rem;
  padding: 1rem 0;
  border-top: 1px solid var(--rule);
  outline: none;
}

.article h2, .plate { grid-column: 1 / -1 }
.article-number, .caution { color: var(--red) }

/* A margin's figures share one column, which widens for the longest of them. */
.margin {
  display: grid;
  grid-template-columns: minmax(4.2rem, max-content) minmax(0, 1fr);
  align-content: start;
  column-gap: 0.6rem;
  padding-left: 1rem;
  border-left: 3px double #c58a78;
  font-size: 1rem;
  font-variant-numeric: lining-nums tabular-nums;
}

.margin i { color: var(--faded); font-size: 0.92rem; line-height: 1.3; overflow-wrap: anywhere }
.margin > i { margin-top: 0.3rem }
.margin > *, .term { grid-column: 1 / -1 }
.sum, .term { display: grid; grid-template-columns: subgrid; align-items: baseline }
.figure { text-align: right; white-space: nowrap }
.is-total .figure { border-top: 1px solid var(--ink); font-weight: 700 }
.sum + .sum { margin-top: 0.5rem }

.try {
  height: auto;
  max-width: 100%;
  padding: 0.25rem 0.8rem;
  border: 1px solid var(--ink);
  background: var(--light-paper);
  box-shadow: 2px 2px 0 var(--rule);
  color: var(--ink);
  font-size: 1rem;
  white-space: normal;
}

.delay { overflow-wrap: anywhere }
.try:hover, .answer .try { background: var(--ink); color: var(--paper) }
.answer .try:hover { background: var(--red) }
.choices { display: flex; flex-wrap: wrap; gap: 0.6rem; margin-bottom: 0.5rem }

.options { margin: 0 0 0.6rem; padding: 0 }
.options .try { flex: none }

.options li {
  display: flex;
  align-items: center;
  justify-content: space-between;
  gap: 1rem;
  margin-left: 1rem;
  padding: 0.4rem 0;
  font-size: 1rem;
  line-height: 1.35;
}

.answer .options { margin: 0.6rem 0 0; border-top: 1px dotted var(--faded) }
.answer .options li { min-height: 3.5rem; margin: 0 }
.options li + li { border-top: 1px dotted var(--faded) }

.trial { margin-bottom: 0.6rem; padding: 0.25rem 0.75rem; background: #2f623818; font-size: 1rem }
.trial button { font: inherit; text-decoration: underline }

.paged-list { --row-background: transparent; margin-top: 0.75rem }
.paged-list :is(div, table, th, td) { background: none; color: var(--ink); font-size: 1rem }
.paged-list th { border-bottom: 1px solid var(--ink); font-variant: small-caps }
.paged-list td { padding-block: 0.3rem; font-variant-numeric: lining-nums tabular-nums }
.setbacks .paged-list td { white-space: normal }
.left-out { padding-top: 0.5rem; font-style: italic; break-before: avoid }

.notice { padding: 0.25rem 0.75rem; border: 1px solid; color: var(--red) }
.colophon { padding-top: 1rem; border-top: 4px double var(--ink) }
.colophon > p { color: var(--faded); font-size: 0.95rem; font-style: italic }

@container (max-width: 34rem) {
  .article { grid-template-columns: minmax(0, 1fr) }
  .margin { margin: 0.25rem 0 0.25rem 1rem }
  .paged-list :is(th, td):nth-child(5) { display: none }
}

/* The fields and the dial stay beside the working, if the window is large enough to hold them. */
@media screen and (width > 56rem) and (min-height: 38rem) {
  .question { position: sticky; top: 1rem }
}

@media (max-width: 70rem) {
  .book { grid-template-columns: minmax(0, 26rem) minmax(0, 1fr); column-gap: 1.5rem; padding-inline: 1.5rem }
  .working { padding-left: 1.5rem }
  .jobs { gap: 1rem }
}

@media (max-width: 56rem) {
  .book { grid-template-columns: minmax(0, 42rem); justify-content: center; padding-inline: 1rem }
  .working { padding: 1rem 0 0; border: 0 }
  .title p, .title nav { font-size: 0.92rem; column-gap: 0.75rem }
}

/* In a high-contrast theme, Stet's look sets the current example on the theme's highlight. */
@media (forced-colors: active) {
  .title a[aria-current] { color: HighlightText; text-decoration-color: HighlightText }
}

@media screen {
  .paper-only { display: none }
}

@media print {
  html, body, .book { background: none; box-shadow: none }
  .book { display: block; padding: 0 0.75rem } /* The table reaches a little past its column. */
  .answer { min-height: 12.75rem }
  .article, .dial { break-inside: avoid }
  .paged-list td { white-space: nowrap }
  .try, .trial button, .screen-only { display: none }
}
