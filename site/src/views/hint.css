/* The hint floats, so that the page doesn't jump while an entry is half typed. */
.hint {
  position: absolute;
  z-index: 1;
  inset: auto 0;
  margin: -1.2rem 0 0;
  padding: 0.35rem 0.5rem;
  border: 1px solid var(--red);
  background: #fffaf0;
  font-size: 0.9rem;
  line-height: 1.25;
  pointer-events: none;
}

/* Once its field is left, it takes room of its own, and covers nothing. */
.hint.has-room { position: static; margin: 0 0 0.35rem }
.hint.is-gone { visibility: hidden }

@media print {
  .hint { position: static; margin: 0 0 0.35rem }
}
