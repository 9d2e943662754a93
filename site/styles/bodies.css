/* The creatures' bodies, which brighten as they wake, and go gray when they're faint. */
.body {
  --skin: oklch(31% 0.055 var(--hue));
  --fin: oklch(38% 0.075 calc(var(--hue) + 20));
  --edge: oklch(60% 0.09 var(--hue));
  stroke-linecap: round;
  stroke-linejoin: round;
}
.body.awake {
  --skin: oklch(39% 0.095 var(--hue));
  --fin: oklch(53% 0.13 calc(var(--hue) + 20));
  --edge: oklch(85% 0.13 var(--hue));
}
.body.faint {
  --skin: oklch(40% 0.012 var(--hue));
  --fin: oklch(47% 0.015 var(--hue));
  --edge: oklch(68% 0.02 var(--hue));
}
.body * { transition: fill 1s, stroke 1s, opacity 0.4s, scale 0.4s }

.skin, .fin { stroke: var(--edge); stroke-width: 2.5 }
.skin { fill: var(--skin) }
.fin { fill: var(--fin) }
.line, .limb, .limb-edge, .lashes { fill: none; stroke: var(--edge) }
.line { stroke-width: 2; opacity: 0.45 }
.limb { stroke: var(--fin) }
.freckle { fill: var(--edge); opacity: 0.28 }
.awake .freckle { opacity: 0.7 }
.white, .tooth { fill: #f6efdd }
.pupil, .maw, .snore, .grin { fill: #0d0a14 }

.lashes { stroke: oklch(82% 0.07 var(--hue)); stroke-width: 3.5 }
.eyeball, .grin { scale: 1 0 }
.body:not(.awake) .grin, .body:not(.faint) :is(.swirl, .frown) { visibility: hidden }
.stirring .eyeball { scale: 1 0.4 }
.awake :is(.eyeball, .grin), .faint .eyeball { scale: 1 }
.body:not(.asleep) .lashes, :is(.awake, .faint) .snore, .faint .pupil { opacity: 0 }
.snore, .grin { stroke: var(--edge); stroke-width: 2.5 }
.swirl, .frown { fill: none; stroke: #0d0a14; stroke-width: 4 }

.stage .waving { animation: wave 3.4s ease-in-out infinite alternate }
.stage .awake .waving { animation-duration: 1.1s }
.stage .snore { animation: snore 2.4s ease-in-out infinite alternate }
.stage .awake .eyeball { animation: blink 4.5s 2s infinite }

.portrait .body { --skin: oklch(48% 0.05 var(--hue)); --fin: oklch(42% 0.05 var(--hue)) }
.portrait .body.awake { --skin: oklch(72% 0.15 var(--hue)); --fin: oklch(62% 0.15 calc(var(--hue) + 20)) }

@keyframes wave { from { rotate: -3.5deg } to { rotate: 3.5deg } }
@keyframes snore { to { scale: 0.6 } }
@keyframes blink { 0%, 6% { scale: 1 } 3% { scale: 1 0.05 } }
