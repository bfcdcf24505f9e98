@import "stet/look";

/* Navy buckram on warm paper. */
@palette { color: #27497a; gray: warm }

:root {
  --font-heading: "Iowan Old Style", "Palatino Linotype", Charter, Georgia, serif;
  --radius: 6px;
  --buckram: light-dark(#27497a, #4f79b8);
  --gilt: #e6c36f;
  --shelf: light-dark(#8a6a48, #94775a);
}

h1 { font-size: 1.9rem; font-weight: 600 }
h2 { font: 600 1.3rem/1.25 var(--font-heading) }

.stats { margin-block-end: 1rem }

.two-lines { display: grid; justify-items: start; min-width: 0 }
.two-lines b { font-weight: 550 }
.two-lines small { color: var(--muted-foreground); font-weight: 400 }

.me { flex-wrap: nowrap }
.me > a {
  display: flex;
  flex: 1;
  gap: .6rem;
  align-items: center;
  min-width: 0;
  color: inherit;
  text-decoration: none;
  line-height: 1.25;
}

.our-answer { display: flex; flex-wrap: wrap; gap: .75rem 2rem; align-items: center }
.our-answer > :not(dialog) { margin: 0 }
.history:empty { display: none }

.answer { gap: .2rem }
.answer svg { display: inline; width: .9em; height: .9em; vertical-align: -.1em }
.answer .choice-keep[aria-pressed=true] {
  background: var(--primary);
  color: var(--primary-foreground);
}
.answer .choice-wish_to_discard[aria-pressed=true] { background: var(--gilt); color: #33260a }

/* On a phone, a row becomes a card, and these cells need its whole width. */
tr > td:has(.prospects, .answer, .load) { grid-column: 1 / -1; flex-basis: 100% }

.bulk-bar {
  position: fixed;
  inset: auto 1rem 4.5rem;
  z-index: 5;
  display: flex;
  flex-wrap: wrap;
  gap: .5rem;
  align-items: center;
  width: fit-content;
  margin-inline: auto;
  padding: .6rem 1rem;
  border: 1px solid var(--primary);
  border-radius: 10px;
  background: var(--card);
  box-shadow: 0 8px 30px #0003;
}

.form-dialog { width: 32rem; text-align: start; white-space: normal }
.requests { margin-block-end: 1rem; border-color: var(--gilt) }
.requests li { align-items: center }
.verdict { max-width: none; margin-block-end: .75rem }
.short-form { max-width: 28rem }

.welcome {
  --set-width: 7rem;
  display: grid;
  grid-template-columns: repeat(auto-fit, minmax(min(20rem, 100%), 1fr));
  gap: 3rem;
  align-items: center;
  align-content: center;
  max-width: 62rem;
  min-height: 100dvh;
  margin-inline: auto;
  padding: 1.5rem;
}
.welcome h1 { font-size: clamp(2rem, 5vw, 3rem); line-height: 1.1 }
.welcome .lead { color: var(--muted-foreground); font-size: 1.1rem }

.sign-in { width: 100%; max-width: 24rem; margin-inline: auto }
.signed-out { visibility: hidden }
.sign-in-again { width: 26rem; border: 0; background: none; box-shadow: none }
.sign-in-again[open] { display: grid; gap: 1rem }
.sign-in-again > .row { order: -1 }
.sign-in-again::backdrop { background: var(--background) }
fieldset[name=code] { display: contents }
