@import "stet/look";
@import "./styles/chart.css";
@import "./styles/home.css";
@import "./styles/marks.css";
@import "./styles/notebook.css";
@import "./styles/review.css";

/* Blue-black ink on warm paper. */
@palette { color: #34508f; gray: warm }

:root {
  --font-heading: "Iowan Old Style", Charter, "Palatino Linotype", Georgia, "Liberation Serif", serif;
  --wash: color-mix(in srgb, var(--primary-text) 7%, transparent);
  --recent: light-dark(#8a5a00, #e8b64f);
  --recent-wash: light-dark(#f5c54233, #f5c5421f);
  --hatching: repeating-linear-gradient(135deg, transparent 0 6px, #c9524833 6px 7px);
}

.account-link { display: flex; align-items: center; gap: .5rem; color: inherit; text-decoration: none }
.short-form { max-width: 28rem }

.sign-in { width: 100%; max-width: 24rem; margin-inline: auto }
.signed-out { visibility: hidden }
.sign-in-again { width: 26rem; border: 0; background: none; box-shadow: none }
.sign-in-again[open] { display: grid; gap: 1rem }
.sign-in-again > .row { order: -1 }
.sign-in-again::backdrop { background: var(--background) }
fieldset[name=code] { display: contents }
