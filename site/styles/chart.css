.chart {
  margin: 0;
  padding: 1rem 1.1rem .6rem 2rem;
  border: 1px solid var(--border);
  border-radius: var(--radius);
  background: var(--card);
  break-inside: avoid;
  print-color-adjust: exact;
}

.chart-heads, .plot { display: grid; grid-template-columns: repeat(4, minmax(0, 1fr)) }
.chart-heads > div {
  display: flex;
  flex-wrap: wrap;
  align-items: baseline;
  align-content: start;
  gap: .1rem .55rem;
  padding: 0 .6rem .6rem;
}
.chart-heads strong { font: 700 1.5rem/1.1 var(--font-heading) }

.plot { position: relative; height: 12.5rem; border-inline-end: 1px solid var(--border) }
.plot-quarter { position: relative; border-inline-start: 1px solid var(--border) }
.plot-quarter.is-missing { background: var(--hatching) }
.plot-quarter.is-to_come { background: color-mix(in srgb, var(--muted) 70%, transparent) }

.level {
  position: absolute;
  inset-inline: 0;
  border-top: 1px dotted var(--border);
  color: var(--muted-foreground);
  font-size: .75rem;
  line-height: 0;
  text-indent: -1rem;
}
.average-line {
  position: absolute;
  inset-inline: 0;
  translate: 0 50%;
  border-top: 2px solid var(--primary-text);
}

.recent-band {
  position: absolute;
  inset-block: 0;
  display: flex;
  align-items: end;
  justify-content: safe center;
  background: var(--recent-wash);
}
.recent-band span {
  white-space: nowrap;
  padding: .1rem;
  color: var(--recent);
  font-size: .7rem;
  font-weight: 600;
  line-height: 1.1;
  text-align: center;
}

.plot .dot {
  position: absolute;
  width: 1rem;
  min-width: 0;
  height: 1rem;
  min-height: 0;
  padding: 0;
  translate: -50% 50%;
  border: 2px solid var(--card);
  border-radius: 50%;
  background: var(--mark);
}
.plot .dot:is(:hover, :focus-visible) { z-index: 1; scale: 1.35 }

.months {
  display: grid;
  grid-template-columns: repeat(12, minmax(0, 1fr));
  padding-top: .3rem;
  color: var(--muted-foreground);
  font-size: .75rem;
  text-align: center;
  white-space: nowrap;
}

.chart figcaption {
  margin-top: .4rem;
  color: var(--muted-foreground);
  font-size: .75rem;
  text-align: end;
}

@media screen and (max-width: 40rem) {
  .chart { padding-inline: 1.6rem .6rem }
  .chart-heads > div { flex-direction: column; padding-inline: .2rem 0 }
  .recent-band span { white-space: normal }
  .months > :not(:nth-child(3n + 1)) { visibility: hidden }
  .plot .dot { width: .8rem; height: .8rem; border-width: 1px }
}
