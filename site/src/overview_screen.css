.steps { display: grid; gap: .8rem; padding-inline-start: 1.5rem; font-size: 1.05rem }

.chores, .unwanted {
  display: grid;
  grid-template-columns: repeat(auto-fit, minmax(min(24rem, 100%), 1fr));
  gap: .75rem;
}
.chores { margin-block-end: 1rem }
.chores a {
  display: flex;
  gap: .7rem;
  align-items: center;
  padding: .85rem 1rem;
  border-radius: var(--radius);
  background: var(--primary);
  color: var(--primary-foreground);
  font-weight: 550;
  text-decoration: none;
}
.chores a:hover span { text-decoration: underline }
.chores span { flex: 1 }

.unwanted { padding: 0; list-style: none }
.unwanted li {
  display: flex;
  gap: 1rem;
  justify-content: space-between;
  align-items: center;
  margin: 0;
  padding: .9rem 1rem;
  border-color: color-mix(in srgb, var(--destructive) 35%, var(--border));
}
