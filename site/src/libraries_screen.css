.load { display: inline-grid; gap: .2rem; width: clamp(10rem, 16vw, 17rem); max-width: 100% }
.load small { display: inline; color: var(--muted-foreground) }
.track { display: flex; height: 14px; border-bottom: 2px solid var(--shelf) }
.track i {
  background: repeating-linear-gradient(90deg, var(--buckram) 0 5px, transparent 5px 6px);
  print-color-adjust: exact;
}
