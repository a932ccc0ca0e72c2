@import "stet/look";

/* The build works out the page's colors from this one. */
@palette { color: #126782; gray: warm }

:root { --font-heading: "Iowan Old Style", "Palatino Linotype", Palatino, Charter, Georgia, serif }

@media print { .screen-only { display: none !important } }

h2 { font-family: var(--font-heading); font-size: 1.25rem }
main section { border-top: 1px solid var(--border) }

/* A dialog that's opened from a table's cell would otherwise lay out its text as the cell does. */
dialog { white-space: normal; text-align: start }
dialog h2 { overflow-wrap: anywhere }

.short-form { max-width: 28rem }
label input[role=combobox] { width: 100% }
.field-pair { display: grid; grid-template-columns: 1fr 1fr; gap: 1rem; align-items: start }
.row-buttons { --gap: 0.25rem; justify-content: end; flex-wrap: nowrap }
.account-link { display: flex; align-items: center; gap: 0.5rem; color: inherit; text-decoration: none }

.sign-in { width: min(100%, 100vw - 2rem); max-width: 24rem; margin-inline: auto }
.session-notice { align-items: center }
.session-notice p { margin: 0 }
.signed-out { visibility: hidden }
.sign-in-again { width: 26rem; border: 0; background: none; box-shadow: none }
.sign-in-again[open] { display: grid; gap: 1rem }
.sign-in-again > .row { order: -1 }
.sign-in-again::backdrop { background: var(--background) }
fieldset[name=code] { display: contents }

/* Water is blue and a dry source is rust. Each also has its own shape, for print and color blindness. */
:root {
  --flowing: light-dark(#0f6fa8, #62b8ee);
  --dry: light-dark(#b0451c, #f29a70);
  --hinted: light-dark(#25755b, #6fcfa9);
  --unsure: light-dark(#8a8279, #9a938b);
}
.is-flowing { --tone: var(--flowing) }
.is-dry { --tone: var(--dry) }
.is-unsure { --tone: var(--unsure) }
.is-hinted { --tone: var(--hinted) }
.badge:is(.is-flowing, .is-dry, .is-hinted) { color: var(--tone); background: color-mix(in srgb, var(--tone) 11%, transparent) }

.dot { display: inline-block; flex: none; width: 0.9rem; height: 0.9rem; border: 2px solid var(--tone); border-radius: 50%; background: var(--tone); print-color-adjust: exact }
.dot.is-dry { border-radius: 2px; transform: rotate(45deg) scale(0.85) }
.dot.is-unsure { background: var(--background) }
.dot.is-hinted { background: radial-gradient(var(--tone) 30%, var(--background) 38%) }

.latest { display: flex; flex-wrap: wrap; align-items: center; gap: 0.25rem 0.5rem; margin: 0 }
.age { color: var(--muted-foreground); font-size: 0.9em }
.note { margin: 0; max-width: 65ch; white-space: pre-line; overflow-wrap: anywhere }
.set-aside .badge { --tone: var(--muted-foreground); text-decoration: line-through }
.entry { display: grid; align-content: start; gap: 0.4rem }

/* A row's buttons go under its text before either is squeezed, and always do on a phone. */
.list > li > .entry { min-width: 10rem }
.list > li > .row-buttons { min-width: max-content }
@media screen and (max-width: 40rem) {
  .list > li > :first-child { flex-basis: 100% }
  .list > li > .row-buttons { flex: none }
}

/* One source in one week. A dry week is much paler than a wet one, so the two differ without color. */
.cell { --sand: light-dark(#f0c3a2, #7a4427); border-radius: 2px; background: var(--flowing); print-color-adjust: exact }
.cell.is-dry { background: var(--sand) }
.cell.is-mixed { background: linear-gradient(135deg, var(--flowing) 50%, var(--sand) 50%) }
