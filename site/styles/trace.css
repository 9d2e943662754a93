/* The cardiogram under the drawing. */
.trace { container-type: inline-size; display: grid; grid-template-columns: minmax(0, 1fr) auto; align-items: baseline; column-gap: 8px; padding: 4px 14px 0; border: 1px solid var(--line); border-radius: 14px; background: #0005 }
.trace p { margin: 0; line-height: 1.5rem; white-space: nowrap }
.trace .count { display: flex; flex-wrap: wrap; align-items: baseline; column-gap: 10px; color: var(--faint) }
.trace .count b { color: var(--ink); font: 400 1.15rem/1.5rem var(--font-heading) }
.trace .count span { line-height: 1 }
.trace .place { color: var(--gold); font-variant-numeric: tabular-nums }

/* In a larger font, the place has a line of its own. That goes by the width and not by the wording,
   so that the trace keeps its height. Both ranges are empty at 16px, and the first is for the
   smaller words of a narrow phone. */
@container (264px <= width < 16.5rem) or (320px <= width < 20rem) { .trace p { grid-column: 1 / -1 } }

.trace ol { display: flex; grid-column: 1 / -1; margin: 0; padding: 2px 5px; overflow: auto hidden; scrollbar-width: thin; list-style: none }
.trace li { position: relative; flex: 1 0 24px; min-width: 0; height: calc(42px + 1.25rem); margin: 0; color: #ffffff40; font: 700 0.95rem/1.25rem var(--font-heading); text-align: center; transition: color 0.5s }
.trace button { display: block; width: 100%; height: 100%; padding: 0; border-radius: 6px; outline: none; color: inherit; font: inherit; text-align: center }
.trace button:hover { background: #ffffff12 }
.trace svg { display: block; width: 100%; height: 42px; overflow: visible }
.trace path { fill: none; stroke: currentColor; stroke-width: 2; stroke-linejoin: round; vector-effect: non-scaling-stroke }
.trace li:not(.made) svg { width: calc(100% - 8px); margin: 0 4px }
.trace .made { color: #ff7d85 }
.trace .extra { color: #8fb4f5 }
.trace .sounding { color: #fff; filter: drop-shadow(0 0 6px var(--blood)); transition: none }

.cursor { position: absolute; z-index: 1; inset: 0 -1px 0 auto; width: 2px; background: var(--gold); pointer-events: none }
.cursor::before { content: ""; position: absolute; top: 0; left: -4px; border: 5px solid transparent; border-top: 6px solid var(--gold) }
.at-start .cursor { inset: 0 auto 0 -1px }
