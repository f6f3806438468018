input[type="range"] {
  display: block;
  height: 1.5rem;
  margin: 0;
  appearance: none;
  background:
    linear-gradient(var(--job-wash) 0 0) center / 100% 1px no-repeat,
    linear-gradient(90deg, var(--rule) 1px, transparent 0) left center / 5% 7px repeat-x;
  cursor: ew-resize;
}

input::-webkit-slider-runnable-track { height: auto; background: none }
input::-moz-range-track { background: none }

input::-webkit-slider-thumb {
  width: 1rem;
  height: 1rem;
  margin: 0;
  appearance: none;
  border: 1px solid var(--job-ink);
  border-radius: 50%;
  background: var(--job-wash);
  box-shadow: none;
}

input::-moz-range-thumb { border: 1px solid var(--job-ink); background: var(--job-wash) }

/* A high-contrast theme drops gradients, and a slider's line is nothing else. */
@media (forced-colors: active) {
  input[type="range"] {
    --job-ink: currentColor;
    --job-wash: currentColor;
    --rule: currentColor;
    --ring: Highlight;

    color: CanvasText;
    forced-color-adjust: none;
  }

  input[type="range"]:disabled { color: GrayText; opacity: 1 }
}
