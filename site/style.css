@import "stet/look";
@import "./styles/chart.css";
@import "./styles/home.css";
@import "./styles/marks.css";
@import "./styles/notebook.css";
@import "./styles/review.css";

/* Blue-black ink on warm paper. */
@palette { color: #34508f; gray: warm }

:root {
  --font-heading: "Iowan Old Style", Charter, "Palatino Linotype", Georgia, "Liberation Serif", serif;
  --wash: color-mix(in srgb, var(--primary-text) 8%, var(--card));
  --recent: #8a5a00;
  --recent-wash: #f5c54233;
  --good: #23703f;
  --bad: #a52f27;
  --hatching: repeating-linear-gradient(135deg, transparent 0 6px, #c9524833 6px 7px);
}

@media screen and (prefers-color-scheme: dark) {
  :root { --recent: #e8b64f; --recent-wash: #f5c5421f; --good: #6fcf8f; --bad: #ff9c92 }
  .dot { filter: brightness(1.35) }
}

.account-link {
  display: flex;
  align-items: center;
  gap: .5rem;
  color: inherit;
  text-decoration: none;
}
.account-link .wide-only {
  max-width: 16vw;
  overflow: hidden;
  text-overflow: ellipsis;
  white-space: nowrap;
}

/* These can hold a name, which may be one word of 100 characters. */
:is(main, dialog) :is(h1, h2, p), .acknowledgment, .review-link { overflow-wrap: anywhere }
.name-cell { min-width: 6rem; white-space: normal; overflow-wrap: anywhere }

/* Without a box of its own, a name could end its own isolation, by U+2069. */
bdi { display: inline-block; max-width: 100% }

/* A name's accents can be piled up without limit, so they're kept from covering an address. */
.address {
  position: relative;
  display: flex;
  align-items: center;
  gap: .35rem;
  width: fit-content;
  margin-block: .25rem;
  padding: .1rem .45rem;
  border-radius: var(--radius);
  background: var(--wash);
  color: var(--foreground);
  font-size: .85rem;
  font-weight: 400;
  print-color-adjust: exact;
}
dialog.confirm p { overflow: clip }

.short-form { max-width: 28rem }

.welcome {
  display: grid;
  gap: 1.5rem 4rem;
  align-content: center;
  align-items: center;
  max-width: 68rem;
  min-height: 100dvh;
  margin-inline: auto;
  padding: 2rem 1rem;
}
.welcome h1 { font-size: clamp(2rem, 5vw, 3rem); line-height: 1.1 }
.welcome hgroup p { margin-top: .6rem; font-size: 1.1rem }
.welcome .strip { grid-template-columns: repeat(4, minmax(0, 1fr)) }

@media (min-width: 58rem) {
  .welcome { grid-template-columns: minmax(0, 1fr) 22rem }
  .welcome .sign-in { grid-row: span 2 }
}

.sign-in { width: 100%; max-width: 24rem; margin-inline: auto }
.signed-out { visibility: hidden }
.sign-in-again { width: 26rem; border: 0; background: none; box-shadow: none }
.sign-in-again[open] { display: grid; gap: 1rem }
.sign-in-again > .row { order: -1 }
.sign-in-again::backdrop { background: var(--background) }
fieldset[name=code] { display: contents }
