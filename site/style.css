@import "stet/look";
@palette { color: #b5532a; gray: warm }

:root { --radius: 14px; --paper: #fff8e9; --ink: #4a2c17; --font-heading: Georgia, "Times New Roman", serif; }
html, body { margin: 0; height: 100%; overflow: hidden; background: #0c5550; }
main { user-select: none; -webkit-user-select: none; }
canvas { position: fixed; inset: 0; width: 100%; height: 100%; touch-action: none; cursor: pointer; }

footer { position: fixed; inset: auto 0.5rem 0.5rem; display: grid; justify-items: center; gap: 0.45rem; pointer-events: none; }
footer > button { pointer-events: auto; box-shadow: 0 4px 18px #02201c70; }
.hint { order: 1; margin: 0; padding: 0.15rem 0.8rem; border-radius: 1rem; text-align: center; color: var(--paper); background: #06302cb0; }
.tray { display: flex; gap: 2px; padding: 5px; border-radius: 18px; background: var(--paper); box-shadow: 0 4px 18px #02201c70; pointer-events: auto; }
.tray button { min-height: 2.6rem; }
.tray .ghost { color: var(--ink); }
.tray .ghost[aria-pressed=true] { color: var(--paper); background: var(--ink); }
.kinds { padding: 3px; border-radius: var(--radius); }
.kinds button { min-height: 2rem; }
.notice { align-items: center; color: var(--ink); }
.notice p { margin: 0 0.6rem; }
.notice button { flex: none; }
footer > .sight { position: fixed; inset: 0; width: 1.6rem; height: 1.6rem; min-height: 0; margin: auto; padding: 0; border: 2px solid var(--ink); border-radius: 50%; background: none; pointer-events: none; }
.sight:not(:focus) { opacity: 0; }
.sight .hint { position: absolute; top: 4rem; width: max-content; max-width: 90vw; white-space: normal; }
.alert { position: fixed; inset: 40% 1rem auto; width: fit-content; margin: auto; }

main > header { position: fixed; inset: 0.5rem auto auto 0.5rem; padding: 0.4rem 0.8rem 0.5rem; border-radius: var(--radius); color: var(--paper); background: #06302ce6; pointer-events: none; }
main > header h1 { margin: 0; font: italic 700 clamp(1.3rem, 3vw, 1.9rem) / 1.2 var(--font-heading); }
main > header p { margin: 0; font-size: 1rem; font-variant-numeric: tabular-nums; }

.to-shelf { position: fixed; inset: 0.5rem 0.5rem auto auto; min-height: 2.6rem; color: var(--ink); background: var(--paper); box-shadow: 0 4px 18px #02201c70; }
dialog.shelf { width: min(30rem, 100vw); max-width: none; padding: 0; color: var(--ink); background: var(--paper); }
.shelf > div { display: flex; flex-direction: column; height: 100%; }
.shelf header { display: flex; align-items: center; justify-content: space-between; padding: 0.75rem 1rem; }
.shelf h2 { margin: 0; font: italic 700 1.5rem var(--font-heading); }
.shelf p { margin: 0 1rem 1rem; }
.shelf ul { margin: 0; padding: 0.3rem 1rem; overflow: auto; list-style: none; }
.loaf { display: grid; grid-template-columns: 1fr auto; align-items: center; gap: 0.3rem; margin: 0; padding-bottom: 1rem; }
.loaf > .portrait { grid-column: 1 / -1; display: grid; place-items: center; width: 100%; height: auto; aspect-ratio: 4; margin: 0; padding: 0; overflow: hidden; border-radius: 10px; color: var(--paper); background: #0c5550; }
.portrait img { width: 100%; }

.rim { position: fixed; z-index: 1; inset: 1.6rem; pointer-events: none; }
.marker { position: absolute; display: grid; place-items: center; width: 2rem; height: 2rem; margin: -1rem; color: var(--paper); isolation: isolate; }
.marker span { position: absolute; inset: 0; z-index: -1; border: 2px solid var(--paper); border-radius: 50% 50% 0; background: #d4402e; box-shadow: 0 0 8px #02201c90; transform: rotate(-45deg); }

@media (max-width: 520px) {
  .tray button { flex-direction: column; gap: 0; height: auto; padding: 0.35rem 0.7rem; font-size: 0.8rem; }
}

/* In a short window these two share a row, or they'd pile up over the dough in the middle. */
@media (max-height: 440px) {
  footer:has(> .follow ~ .kinds) { grid-template-columns: 1fr 1fr; align-items: center; }
  footer > * { grid-column: 1 / -1; }
  footer > .follow:has(~ .kinds) { grid-column: 1; justify-self: end; }
  footer > .follow ~ .kinds { grid-column: 2; justify-self: start; }
}
