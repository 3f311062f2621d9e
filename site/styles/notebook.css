.readers { display: flex; align-items: center; gap: .4rem }

.years {
  display: flex;
  flex-wrap: wrap;
  padding: 3px;
  border-radius: var(--radius);
  background: var(--muted);
}
.years a {
  padding: .3rem .8rem;
  border-radius: calc(var(--radius) - 2px);
  color: var(--muted-foreground);
  text-decoration: none;
}
.years a[aria-current] {
  background: var(--card);
  color: var(--foreground);
  font-weight: 600;
  box-shadow: 0 1px 2px #0002;
}

.filters { flex-wrap: nowrap; justify-content: end }
.filters input { flex: 0 1 16rem; min-width: 0 }
.filters select { flex: none; width: auto }

/* Each quarter's heading stands in the margin, as in a ledger. */
.quarter {
  display: grid;
  grid-template-columns: 9rem minmax(0, 1fr);
  gap: .5rem 1rem;
  align-items: start;
}
.quarter-heading {
  display: flex;
  flex-direction: column;
  align-items: start;
  gap: .25rem;
  padding-top: .4rem;
}
.quarter-heading h3 { font: 700 1.5rem/1.1 var(--font-heading) }

.notes {
  margin: 0;
  padding: 0;
  list-style: none;
  border: 1px solid var(--border);
  border-radius: var(--radius);
  background: var(--card);
}
.no-notes {
  max-width: none;
  padding: 1.3rem 1.1rem;
  border: 1px dashed var(--border);
  border-radius: var(--radius);
  color: var(--muted-foreground);
}

.note {
  display: grid;
  gap: .4rem;
  margin: 0;
  padding: .9rem 1.1rem;
  scroll-margin: 30vh;
  break-inside: avoid;
}
.note + .note { border-top: 1px solid var(--border) }
.note:focus { outline: 0; box-shadow: inset 3px 0 var(--primary-text); background: var(--wash) }
.note > :not(.note-head) { margin-inline-start: 2.2em }
.note-head { display: flex; flex-wrap: wrap; align-items: center; gap: .25rem .6rem }
.byline { font-size: .9em; overflow-wrap: anywhere }
.tools { display: flex; margin-inline-start: auto }
.tools button { color: var(--muted-foreground) }
.words { max-width: 46rem; white-space: pre-wrap; overflow-wrap: anywhere }
.original { color: var(--recent); font-size: .9em; font-weight: 600 }
.withdrawn > .words { color: var(--muted-foreground); text-decoration: line-through }
.withdrawn .mark { background: var(--muted); color: var(--muted-foreground) }

.response {
  display: grid;
  gap: .25rem;
  max-width: 46rem;
  padding: .55rem .85rem .7rem;
  border-radius: var(--radius);
  background: var(--wash);
}
.earlier { padding-top: .4rem; border-top: 1px solid var(--border); font-size: .9em }
.respond { justify-self: start; font-size: .9em; text-decoration: none }

.note-dialog { width: 34rem }
.note-dialog textarea { min-height: 6rem }
.field-pair { display: grid; grid-template-columns: 1fr 1fr; gap: .75rem }

@media screen and (max-width: 40rem) {
  .quarter { grid-template-columns: minmax(0, 1fr) }
  .quarter-heading { flex-direction: row; align-items: baseline; gap: .6rem }
  .note > :not(.note-head) { margin-inline-start: 0 }
}
