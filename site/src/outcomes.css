.coverage { display: grid; gap: .6rem }
.legend { --gap: 1.25rem }
.legend a:not(:hover) { text-decoration: none }

.bar { display: flex; gap: 2px; height: 52px; border-bottom: 6px solid var(--shelf) }
.bar i {
  background: linear-gradient(transparent 16%, var(--gilt) 16% 21%, transparent 21% 80%, var(--gilt) 80% 84%, transparent 84%), var(--cloth);
  mask: repeating-linear-gradient(90deg, #000 0 10px, transparent 10px 12px);
  print-color-adjust: exact;
}
.earlier .bar { height: 22px; border-width: 3px }
.part-covered { --cloth: #33714f }
.part-short { --cloth: #b9822a }
.part-no_keeper { --cloth: #a8342f }
