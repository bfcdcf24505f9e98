.shelf {
  display: grid;
  grid-template-columns: repeat(auto-fit, minmax(var(--set-width, 8.5rem), 1fr));
  gap: 1.5rem 0;
  margin-block: .75rem;
  padding: 0;
  list-style: none;
}
li {
  display: grid;
  gap: .15rem;
  align-content: start;
  text-align: center;
  print-color-adjust: exact;
}
b { padding: .4rem .5rem 0; font-weight: 550; line-height: 1.25; overflow-wrap: anywhere }
small { color: var(--muted-foreground) }

.volumes {
  display: flex;
  gap: 2px;
  justify-content: center;
  align-items: end;
  height: 92px;
  border-bottom: 7px solid var(--shelf);
}
i {
  width: 15px;
  height: 80px;
  border-radius: 3px 3px 0 0;
  background:
    linear-gradient(transparent 10px, var(--band) 10px 13px, transparent 13px 17px, var(--band) 17px 27px, transparent 27px 66px, var(--band) 66px 69px, transparent 69px),
    var(--cloth);
}

.set-promised { --cloth: var(--buckram); --band: var(--gilt) }
.set-held_over { --cloth: #8ea3c4; --band: #f3e6c2 }
.set-wishes_to_discard { --cloth: var(--gilt); --band: #9a7422 }
.set-wishes_to_discard i:last-child {
  margin-inline-start: 13px;
  transform: rotate(-10deg);
  transform-origin: bottom left;
}
.set-silent i {
  border: 1px dashed var(--muted-foreground);
  border-bottom: 0;
  background: none;
  opacity: .6;
}
.set-missing i, .set-not_held i, .set-discarded i, .set-left i { display: none }

/* A packed carton stands where a discarded set was. */
.set-discarded .volumes::before {
  content: "";
  width: 62px;
  height: 38px;
  border-radius: 3px 3px 0 0;
  background: linear-gradient(#0002, #0002) top / 100% 9px no-repeat, #c9ab84;
}
