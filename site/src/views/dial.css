.dial { margin: 0.25rem 0 0 }

/* The dial takes the height that the fields leave, so that both stay in sight. */
svg {
  display: block;
  width: min(100%, 78vw, clamp(17rem, 100svh - 30rem, 28rem));
  margin: 0 auto;
  overflow: visible;
  user-select: none;
}

text { fill: var(--ink); font-size: 17px; text-anchor: middle; dominant-baseline: central }
.hub text { font-style: italic }
.hub .turn { font-size: 42px; font-style: normal }
.hub .state { fill: var(--red); font-weight: 700; font-style: normal }
.hub .state.is-clear { fill: var(--green) }

/* A high-contrast theme leaves the face its colors, but the numerals stand outside it, on the page. */
@media (forced-colors: active) {
  .numeral { fill: CanvasText }
}

.rim { fill: #fcf7e9; stroke: var(--ink); stroke-width: 2 }
.line { fill: none; stroke: var(--ink); stroke-width: 0.8 }

.ring { cursor: grab; outline: none }
.is-held svg, .is-held .ring { cursor: grabbing }
.groove { fill: none; stroke: var(--job-wash); opacity: 0.12 }
.ring:hover .groove, .ring:focus-visible .groove { opacity: 0.25 }
.arc { fill: var(--job-wash); stroke: var(--ink) }
.ring:focus-visible .arc { stroke-width: 3 }
.knob { fill: var(--paper); stroke: var(--ink) }

/* Chromium ignores touch-action on what's inline, as shapes are. */
.grasp { display: block; touch-action: none }
.handle { fill: transparent }

.shared, .suggested, .knob { pointer-events: none }
.shared { fill: url(#hatching); stroke: var(--red) }
.hatch { fill: var(--red) }
.hatch-wash { fill: var(--red); opacity: 0.12 }
.suggested { fill: none; stroke: var(--ink); stroke-width: 1.3; stroke-dasharray: 5 4 }

figcaption {
  min-height: 2lh;
  color: var(--faded);
  font-size: 0.95rem;
  line-height: 1.3;
  text-align: center;
  text-wrap: balance;
}
