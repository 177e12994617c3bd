@import "stet/look";

/* The blue of the Dead Sea, with sand and Petra's clay for the drawings. */
@palette { color: #0b6583; gray: warm }

:root {
  --font-size: 1.0625rem;
  --spacing: 4.5px;
  --radius: 0.75rem;
  --sand: light-dark(#f7efe1, #2e2921);
  --clay: light-dark(#b8441c, #ff9a6b);
}

/* Many riders have little use of their hands, so every control is a large target. */
button, .button, select, input:not([type=radio], [type=checkbox]) { min-height: 2.75rem }

/* The grids below set their own gaps. */
h1, h2, h3, .facts { margin-block: 0 }

textarea.tall { min-height: 8rem }
form.card { max-width: none }
.me { display: flex; align-items: center; gap: 0.5rem; color: inherit; text-decoration: none }

/* Columns */
.two-columns { display: grid; margin-top: 2rem; gap: 2.5rem; align-items: start }
.two-columns > * { min-width: 0 }

@media (min-width: 62rem) {
  .two-columns { grid-template-columns: 8fr 5fr }
}

/* Lists of problems */
.problems { display: grid; gap: 0.75rem; margin: 0; padding: 0; list-style: none }

.problems > li {
  display: flex;
  flex-wrap: wrap;
  align-items: center;
  gap: 0.75rem;
  margin: 0;
  padding: 0.875rem;
  border: 1px solid var(--border);
  border-radius: calc(var(--radius) * 1.4);
  background: var(--card);
}

.place { min-width: 1.25rem; color: var(--muted-foreground); font-size: 1.25rem; font-weight: 600; text-align: center }
.headline { display: flex; flex: 1 1 15rem; align-items: center; gap: 0.875rem; min-width: 0 }
.headline > div { display: grid; gap: 0.25rem; min-width: 0 }
.headline h3 { font-size: 1.0625rem; line-height: 1.35; overflow-wrap: anywhere }
.headline h3 a { color: inherit; text-decoration: none }
.headline h3 a:hover { color: var(--primary-text); text-decoration: underline }
.facts { display: flex; flex-wrap: wrap; align-items: center; gap: 0.125rem 0.75rem; color: var(--muted-foreground); font-size: 0.9375rem }
.facts strong { color: var(--foreground) }
.backing { display: flex; align-items: center; gap: 0.75rem; margin-inline-start: auto }
.backed { display: flex; align-items: center; gap: 0.25rem; color: var(--primary-text); font-weight: 600 }

/* What people have written, and who they are */
.written { max-width: 44rem; white-space: pre-line; overflow-wrap: anywhere }
.people { display: grid; gap: 0.625rem; margin: 0; padding: 0; list-style: none }
.people > li { display: flex; align-items: center; gap: 0.625rem; margin: 0; overflow-wrap: anywhere }
.card .backing { margin-inline-start: 0 }

/* Each verdict has the same color everywhere. */
.said-worked { --tone: var(--success); --tint: var(--success-soft) }
.said-failed { --tone: var(--destructive); --tint: var(--destructive-soft) }
.said-not_reached { --tone: var(--warning); --tint: var(--warning-soft) }
.said-nothing, .said-not_needed { --tone: var(--foreground); --tint: var(--secondary) }

/* Radio buttons that are drawn as large tiles */
.tiles { display: grid; grid-template-columns: repeat(auto-fit, minmax(8.75rem, 1fr)); gap: 0.625rem }

.tiles label {
  position: relative;
  display: flex;
  flex-direction: column;
  align-items: center;
  gap: 0.5rem;
  margin: 0;
  padding: 0.875rem 0.5rem;
  border: 2px solid var(--border);
  border-radius: var(--radius);
  background: var(--card);
  text-align: center;
  cursor: pointer;
}

.tiles input { position: absolute; inset-block-start: 0.5rem; inset-inline-start: 0.5rem }
.tiles label:has(:checked) { border-color: var(--primary); background: var(--selected) }

/* Giving a verdict, or answering a request */
.asking { border: 2px solid var(--primary) }

.tiles.answers label { font-weight: 600 }
.tiles.answers label svg { width: 2.25rem; height: 2.25rem; color: var(--tone) }
.tiles.answers label:has(:checked) { border-color: var(--tone); background: var(--tint) }

@media (max-width: 36rem) {
  .tiles.answers { grid-template-columns: 1fr }
  .tiles.answers label { flex-direction: row; gap: 0.75rem; padding-inline: 0.875rem; text-align: start }
  .tiles.answers input { position: static }
}

.given {
  display: flex;
  align-items: center;
  gap: 0.625rem;
  padding: 0.875rem 1rem;
  border-radius: var(--radius);
  background: var(--tint);
  color: var(--tone);
  font-size: 1.125rem;
  font-weight: 700;
}

/* The list of withdrawn invitations may be long, and mustn't cover the form that invites them again. */
.toast[data-kind=warning] { max-height: 25vh; align-items: start; overflow-y: auto; white-space: pre-line }

dialog .toasts:has([data-kind=warning]) {
  --toasts-inset: 0.5rem 1rem auto auto;

  .toast { max-height: 6.5rem }
}

/* Signing in */
.sign-in { width: 100%; max-width: 24rem; margin-inline: auto }
.signed-out { visibility: hidden }
.sign-in-again { width: 26rem; border: 0; background: none; box-shadow: none }
.sign-in-again[open] { display: grid; gap: 1rem }
.sign-in-again > .row { order: -1 }
.sign-in-again::backdrop { background: var(--background) }
fieldset[name=code] { display: contents }
