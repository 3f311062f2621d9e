/* A mark always shows its number, so its color is only a second cue. */
.mark-1 { --mark: #b23a32 }
.mark-2 { --mark: #a8620f }
.mark-3 { --mark: #66708a }
.mark-4 { --mark: #237a86 }
.mark-5 { --mark: #23703f }

.mark {
  display: inline-grid;
  place-items: center;
  flex: none;
  width: 1.7em;
  height: 1.7em;
  border-radius: 50%;
  background: var(--mark);
  color: white;
  font-weight: 700;
  line-height: 1;
  print-color-adjust: exact;
}

.mark-chip {
  display: inline-flex;
  align-items: center;
  gap: .5em;
  font-weight: 600;
  white-space: nowrap;
}

.mark-picker {
  display: grid;
  grid-template-columns: repeat(5, minmax(max-content, 1fr));
  gap: .35rem;
  min-width: 0;
  padding: 0;
  border: 0;
}
.mark-picker label {
  position: relative;
  display: flex;
  justify-content: center;
  width: auto;
  padding: .6rem .3rem .5rem;
  border: 1px solid var(--border);
  border-radius: var(--radius);
  cursor: pointer;
}
.mark-picker input {
  position: absolute;
  inset: 0;
  width: 100%;
  height: 100%;
  margin: 0;
  opacity: 0;
  cursor: pointer;
}
.mark-picker .mark-chip {
  flex-direction: column;
  gap: .3rem;
  font-size: min(.78rem, 2.8vw);
  font-weight: 500;
}
.mark-picker .mark { font-size: .95rem }
.mark-picker label:hover { background: var(--muted) }
.mark-picker label:has(:checked) {
  border-color: var(--primary-text);
  box-shadow: 0 0 0 1px var(--primary-text);
  background: var(--wash);
}
.mark-picker label:has(:focus-visible) { outline: 2px solid var(--ring); outline-offset: 2px }
.mark-picker .field-error { grid-column: 1 / -1; order: 1 }
