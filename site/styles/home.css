.strip {
  display: grid;
  grid-template-columns: repeat(4, minmax(0, 5.4rem));
  gap: .25rem;
  margin: 0;
  padding: 0;
  list-style: none;
}
.strip li {
  display: grid;
  margin: 0;
  padding: .3rem .45rem;
  border: 1px solid transparent;
  border-radius: var(--radius);
  background: var(--wash);
  color: var(--foreground);
  font-size: .85rem;
  line-height: 1.3;
  text-align: start;
  white-space: nowrap;
}
.strip small { color: var(--muted-foreground); font-size: .75rem }
.strip .is-missing { border-color: #c9524855; background: var(--hatching) }
.strip .is-crowded { background: var(--recent-wash) }
.strip .is-to_come {
  border: 1px dashed var(--border);
  background: none;
  color: var(--muted-foreground);
}

.own-year { display: flex; flex-wrap: wrap; align-items: center; gap: 1rem 1.75rem }
.own-year hgroup { flex: 1 1 12rem }
:is(.own-year, .request) hgroup p { margin-bottom: 0 }
.own-result { display: grid; margin: 0; text-align: center }
.own-result b { color: var(--primary-text); font: 700 1.75rem/1 var(--font-heading) }

.person { font: 700 1.1rem var(--font-heading); text-decoration: none; overflow-wrap: anywhere }
.person:hover { text-decoration: underline }

.review-cell { display: grid; justify-items: start; gap: .25rem }
.signed-rating { display: flex; flex-wrap: wrap; align-items: center; gap: .25rem .4rem }
.signed-rating .badge { flex: 0 1 auto; width: auto; white-space: normal }

.request { border-color: var(--primary-text); box-shadow: inset 4px 0 var(--primary-text) }
.request hgroup { flex: 1 1 20rem; overflow-wrap: anywhere }

.errands {
  display: flex;
  flex-wrap: wrap;
  gap: .5rem;
  margin-block: 1.25rem;
  padding: 0;
  list-style: none;
}
.errands li { margin: 0 }
.errands a {
  display: flex;
  align-items: center;
  gap: .5rem;
  padding: .5rem .9rem;
  border: 1px solid var(--primary-text);
  border-radius: 2rem;
  background: var(--wash);
  font-weight: 600;
  text-decoration: none;
  overflow-wrap: anywhere;
}
.errands a:hover { background: var(--card) }

.news div { flex: 1 1 0; min-width: 0 }
.news a { font-weight: 600; text-decoration: none }
.news small { overflow: hidden; text-overflow: ellipsis; white-space: nowrap }

@media (width > 68rem) {
  .team .address { width: max-content; max-width: min(16rem, 18vw) }
  .team .strip { grid-template-columns: repeat(4, minmax(max-content, 5.4rem)) }
}

@media (max-width: 68rem) {
  .team .strip { grid-template-columns: repeat(2, minmax(max-content, 5.4rem)) }
  .team .wrap { min-width: 5rem }
}

@media (max-width: 40rem) {
  .team .strip { grid-template-columns: 1fr 1fr; width: 100% }
}
