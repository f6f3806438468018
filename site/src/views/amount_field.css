/* A hint that floats is as wide as this. */
.amount { position: relative }

input[aria-invalid="true"] { color: var(--red) }

@media print {
  .amount { break-inside: avoid }
}
