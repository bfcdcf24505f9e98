.journal {
  color: inherit;
  font: 600 1.02rem/1.3 var(--font-heading);
  text-decoration: none;
  overflow-wrap: anywhere;
}
.journal:hover { text-decoration: underline }

.copies {
  display: inline-flex;
  gap: .5rem;
  align-items: center;
  white-space: nowrap;
  vertical-align: middle;
}
.tally { font-variant-numeric: tabular-nums }

.spines {
  display: inline-flex;
  gap: 2px;
  align-items: end;
  min-width: 42px;
  height: 24px;
  padding-inline: 2px;
  border-bottom: 2px solid var(--shelf);
}
.spine, .gap { width: 8px; height: 20px; border-radius: 2px 2px 0 0; print-color-adjust: exact }
.spine {
  background: linear-gradient(transparent 4px, var(--gilt) 4px 6px, transparent 6px), var(--buckram);
}
.gap { border: 1px dashed var(--muted-foreground); border-bottom: 0 }

/* Beside the side bar, a small window has no room for the badge on the same line. */
@media (1060px < width < 1200px) {
  .copies:has(> .badge) { flex-direction: column; gap: .25rem; align-items: start }
}
