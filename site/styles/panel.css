/* The notes beside the drawing. */
aside { display: grid; align-content: start; gap: 16px; padding-top: max(8px, 50dvh - 370px) }
aside p, aside h2, aside h3, aside ul { margin: 0 }

.introduction { display: grid; gap: 2px }
.introduction h2 { font: 400 2.3rem/1.1 var(--font-heading); letter-spacing: 0 }
.introduction .plate { color: oklch(82% 0.1 var(--hue)); font-size: 0.75rem; letter-spacing: 0.18em; text-transform: uppercase }
.introduction .latin { color: var(--faint); font: italic 1.1rem var(--font-heading) }
.lesson { font-size: 1rem; line-height: 1.5 }

.appetites { padding: 0; border-top: 1px solid var(--line); list-style: none }
.appetites li { display: flex; align-items: center; gap: 10px; margin: 0; padding: 8px 0; border-bottom: 1px solid var(--line) }
.appetites svg { width: 20px; height: 20px; color: #c9b58f }
.appetites .name { flex: 1 }
.appetites .tally { color: var(--faint); font-variant-numeric: tabular-nums }
.appetites .fed :is(svg, .name, .tally) { color: var(--gold) }
.pips { display: flex; gap: 4px }
.pips i { width: 12px; height: 12px; border: 1.5px solid #ffffff59; border-radius: 50% }
.pips i.filled { border-color: var(--blood); background: var(--blood) }

/* The two rows of small buttons, from Undo to Delete. */
.tools { display: flex; flex-wrap: wrap; gap: 8px }
.tools button { flex: 1; flex-direction: column; gap: 2px; min-width: max-content; height: max(46px, 2.5rem); padding: 0 0.1em; font-size: 0.8rem; line-height: 1.1; touch-action: manipulation }
.steps { margin-top: -8px }

.awards { display: grid; gap: 4px; padding: 0; list-style: none }
.awards li { margin: 0 }
.awards button { display: grid; grid-template-columns: 20px 1fr auto; align-content: center; gap: 0 10px; width: 100%; height: auto; padding: 3px 10px; font-weight: 400; line-height: 1.2; text-align: start; white-space: normal; touch-action: manipulation }

/* An award that has no sequence is plain text, which takes the same room as its button will. */
.awards button:disabled { border-color: transparent; background: none; box-shadow: none; opacity: 1; cursor: default }
.awards .award { grid-row: span 2; align-self: center; width: 20px; height: 20px }
.awards b { color: var(--ink) }
.awards .best { color: var(--gold) }
.awards .goal { grid-column: 2 / -1; color: var(--faint); font-size: 0.8rem; text-wrap: balance }

/* Beat's row, which comes once the creature is fed. */
.encore { display: flex; align-items: center; gap: 8px; animation: rise 0.5s }
.encore button { flex: 1; padding-inline: 8px }
.encore .primary, .finale { flex: 2 }
.finale { color: var(--gold); font: italic 1.15rem var(--font-heading); text-align: center }

@keyframes rise { from { opacity: 0; translate: 0 10px } }
