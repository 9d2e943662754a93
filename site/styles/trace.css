/* The cardiogram under the drawing. */
.trace { display: flex; align-items: center; gap: 18px; padding: 8px 18px 4px; border: 1px solid var(--line); border-radius: 14px; background: #0005 }
.trace .count { display: grid; flex: none; min-width: 6em; margin: 0 0 4px; color: var(--faint) }
.trace .count b { color: var(--ink); font: 400 1.25rem var(--font-heading) }
.trace ol { display: grid; flex: 1; grid-template-columns: repeat(auto-fit, minmax(22px, 1fr)); margin: 0; padding: 0; list-style: none }
.trace li { min-height: 62px; margin: 0; color: #ffffff40; font: 700 0.95rem/20px var(--font-heading); text-align: center; transition: color 0.5s }
.trace svg { display: block; width: 100%; height: 42px; overflow: visible }
.trace path { fill: none; stroke: currentColor; stroke-width: 2; stroke-linejoin: round; vector-effect: non-scaling-stroke }
.trace li:not(.made) svg { width: calc(100% - 8px); margin: 0 4px }
.trace .made { color: #ff7d85 }
.trace .extra { color: #8fb4f5 }
.trace .sounding { color: #fff; filter: drop-shadow(0 0 6px var(--blood)); transition: none }
