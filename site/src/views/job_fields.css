.job-name { margin-bottom: 0.3rem; border-bottom: 2px solid var(--job-wash); font-size: 1.3rem }

.choice { align-items: start; margin-top: 0.2rem; padding-top: 0.5rem; border-top: 1px solid var(--rule) }
.choice:not(.job-a, .job-b) { --job-ink: var(--ink); --job-wash: var(--rule) }
.choice select { padding-right: 1.1rem; background: var(--light-paper) var(--arrow) right 0.25rem center / 0.6rem 0.3rem no-repeat; text-overflow: ellipsis }
select { --arrow: conic-gradient(from -45deg at 50% 100%, var(--faded) 90deg, transparent 0); appearance: none; cursor: pointer }

@media (width > 30rem) {
  .choice > label { grid-template-columns: auto minmax(0, 1fr); gap: 0.4rem }
}

.job-name:hover { background: #fff6 }

/* A high-contrast theme drops gradients, and the menu's arrow is one. */
@media (forced-colors: active) {
  .choice select { padding-right: 0; appearance: auto }
}
