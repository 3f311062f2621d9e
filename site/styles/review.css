.worksheet { display: grid; grid-template-columns: minmax(0, 6fr) minmax(0, 5fr); gap: 1.25rem }
.worksheet.card { column-gap: 3rem }
.worksheet > form textarea { min-height: 11rem }
.worksheet > form .reason-field textarea { min-height: 5rem }
.reason-field:has(.field-error) > .muted { display: none }

.comparison {
  display: grid;
  grid-template-columns: auto auto minmax(7rem, 1fr);
  gap: .7rem 1rem;
  padding-inline-end: .5rem;
  print-color-adjust: exact;
}
.lane { display: grid; grid-column: 1 / -1; grid-template-columns: subgrid; align-items: center }
.lane.whole-year { --lane: var(--primary-text) }
.lane.earlier-result { --lane: var(--muted-foreground) }
.lane.rated { --lane: var(--foreground) }
.lane.recent { --lane: var(--recent) }
.lane > b { color: var(--lane); font: 700 2.1rem/1 var(--font-heading); text-align: center }
.lane span { display: block; font-weight: 600 }

.track {
  position: relative;
  height: .45rem;
  border-radius: 1rem;
  background: repeating-linear-gradient(90deg, var(--border) 0 calc(25% - 2px), transparent 0 25%);
}
.track i {
  position: absolute;
  top: 50%;
  width: 1.15rem;
  height: 1.15rem;
  translate: -50% -50%;
  border: 2px solid var(--card);
  border-radius: 50%;
  background: var(--lane);
  transition: left .2s;
}
.ticks {
  display: flex;
  grid-column: -2;
  justify-content: space-between;
  margin: -1.1rem -.2rem 0;
  color: var(--muted-foreground);
  font-size: .75rem;
}

.findings {
  display: grid;
  gap: .15rem;
  align-content: start;
  margin: 0;
  padding: 0;
  list-style: none;
}
.stack > .findings { padding-top: .75rem; border-top: 1px solid var(--border) }
.findings li {
  display: grid;
  grid-template-columns: auto 1fr;
  column-gap: .6rem;
  align-items: center;
  margin: 0;
  padding: .45rem .7rem;
  border-radius: var(--radius);
}
.findings p { grid-column: 2; font-size: .92em }
.findings .reason {
  grid-column: 2;
  margin: .5rem 0 .25rem;
  padding-inline-start: .7rem;
  border-inline-start: 2px solid var(--bad);
  color: var(--foreground);
}
.reason figcaption { margin: 0; font-size: .85em; font-weight: 600 }
.reason blockquote { margin: 0; padding: 0; border: 0; color: inherit }
.findings .is-success svg { color: var(--good) }
.findings .is-warning svg { color: var(--recent) }
.findings .is-danger { background: #c952481a; color: var(--bad) }

.review-link { padding-block: .8rem; color: inherit; text-decoration: none }
.review-link:hover { border-color: var(--primary-text) }
.summary { font: 1.15rem/1.45 var(--font-heading) }
.acknowledgment { margin-top: auto; padding-top: 1rem; border-top: 1px solid var(--border) }

@media print {
  .screen-only { display: none }
  .worksheet { grid-template-columns: minmax(0, 1fr) }
}

@media screen and (max-width: 58rem) {
  .worksheet { grid-template-columns: minmax(0, 1fr) }
}

@media screen and (max-width: 40rem) {
  .comparison { grid-template-columns: auto 1fr; row-gap: 1rem }
  .track, .ticks { grid-column: 1 / -1 }
  .track { margin-top: .6rem }
  .ticks { margin-top: -.5rem }
}
