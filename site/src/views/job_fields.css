/* A field is a blank left in the print, to be filled in with the job's ink. */
input, select {
  width: 100%;
  min-width: 0;
  height: auto;
  min-height: 0;
  padding: 0;
  border: 0;
  border-radius: 0;
  background: none;
  box-shadow: none;
  color: var(--job-ink);
  font: inherit;
  font-weight: 700;
}

.job-name { margin-bottom: 0.3rem; border-bottom: 2px solid var(--job-wash); font-size: 1.3rem }

.amount { position: relative }

label {
  display: grid;
  grid-template-columns: 6em minmax(0, 1fr);
  align-items: baseline;
  gap: 0;
  color: var(--ink);
  font-size: 1rem;
  font-weight: 400;
  white-space: nowrap;
}

label :is(input, select) {
  grid-column: auto;
  padding-inline: 0.3rem;
  border-bottom: 1px dotted var(--faded);
  background: #fdf9ee;
  text-align: right;
}

.choice { align-items: start; margin-top: 0.2rem; padding-top: 0.5rem; border-top: 1px solid var(--rule) }
.choice:not(.job-a, .job-b) { --job-ink: var(--ink); --job-wash: var(--rule) }
.choice select { padding-right: 1.1rem; background: #fdf9ee var(--arrow) right 0.25rem center / 0.6rem 0.3rem no-repeat; text-overflow: ellipsis }
select { --arrow: conic-gradient(from -45deg at 50% 100%, var(--faded) 90deg, transparent 0); appearance: none; cursor: pointer }

@media (width > 30rem) {
  .choice > label { grid-template-columns: auto minmax(0, 1fr); gap: 0.4rem }
}

.job-name:hover { background: #fff6 }
input[aria-invalid="true"] { color: var(--red) }

input[type="range"] {
  display: block;
  height: 1.5rem;
  margin: 0;
  appearance: none;
  background:
    linear-gradient(var(--job-wash) 0 0) center / 100% 1px no-repeat,
    linear-gradient(90deg, var(--rule) 1px, transparent 0) left center / 5% 7px repeat-x;
  cursor: ew-resize;
}

input::-webkit-slider-runnable-track { height: auto; background: none }
input::-moz-range-track { background: none }

input::-webkit-slider-thumb {
  width: 1rem;
  height: 1rem;
  margin: 0;
  appearance: none;
  border: 1px solid var(--job-ink);
  border-radius: 50%;
  background: var(--job-wash);
  box-shadow: none;
}

input::-moz-range-thumb { border: 1px solid var(--job-ink); background: var(--job-wash) }

/* The hint floats, so that the page doesn't jump while an entry is half typed. */
.hint {
  position: absolute;
  z-index: 1;
  inset: auto 0;
  margin: -1.2rem 0 0;
  padding: 0.35rem 0.5rem;
  border: 1px solid var(--red);
  background: #fffaf0;
  font-size: 0.9rem;
  line-height: 1.25;
  pointer-events: none;
}

/* Once its field is left, it takes room of its own, and covers nothing. */
.hint.has-room { position: static; margin: 0 0 0.35rem }
.hint.is-gone { visibility: hidden }

@media print {
  .amount { break-inside: avoid }
  .hint { position: static; margin: 0 0 0.35rem }
}

@media (max-width: 30rem) {
  label { grid-template-columns: minmax(0, 1fr); line-height: 1.25 }
  label :is(input, select) { text-align: left }
}

/* A high-contrast theme drops gradients, which are all that a slider's line and the arrow are. */
@media (forced-colors: active) {
  input[type="range"] {
    --job-ink: currentColor;
    --job-wash: currentColor;
    --rule: currentColor;
    --ring: Highlight;

    color: CanvasText;
    forced-color-adjust: none;
  }

  input[type="range"]:disabled { color: GrayText; opacity: 1 }
  .choice select { padding-right: 0; appearance: auto }
}
