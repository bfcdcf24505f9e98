.prospects { display: grid; gap: .4rem; justify-items: start; padding-block: .3rem }
.prospect {
  display: flex;
  gap: 1rem;
  justify-content: space-between;
  align-items: center;
  width: 100%;
  padding-inline-start: .6rem;
  border-inline-start: 3px solid var(--border);
  overflow-wrap: anywhere;
}
.prospect button { flex: none }
.prospect-suggested { border-color: var(--buckram) }
.prospect-asked { border-color: var(--gilt) }
.prospect-declined b { color: var(--muted-foreground) }

@media (min-width: 1100px) { .prospects { min-width: 25rem } }
