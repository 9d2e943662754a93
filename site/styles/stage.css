/* The circulation. */
.stage { user-select: none; -webkit-user-select: none; -webkit-tap-highlight-color: transparent; touch-action: manipulation }
.stage text { text-anchor: middle; dominant-baseline: central; fill: var(--ink); font-weight: 700 }

.tube-wall, .tube-bore, .stalk, .frond, .flap, .meter { fill: none; stroke-linecap: round }
.tube-wall { stroke: #a8607f; stroke-width: 32; transition: stroke 0.2s }
.tube-bore { stroke: #200f1d; stroke-width: 27 }

.foreseen .tube-wall { stroke: #fff }
.forecast { pointer-events: none }
.forecast circle { fill: #fff; stroke: var(--sea); stroke-width: 2 }
.stage .forecast text { fill: var(--sea); font-size: 17px }

.stage .labels text { font: italic 400 24px var(--font-heading); opacity: 0.85 }
.labels path { fill: none; stroke: var(--ink); stroke-opacity: 0.5; stroke-width: 1.5 }

.beacon { display: none; fill: none; stroke: var(--gold); stroke-width: 5; pointer-events: none }
:is(.hinted, .inviting) .beacon { display: inline; animation: beckon 1.3s ease-out infinite }

.bead { pointer-events: none }

.flap { stroke: var(--ink); stroke-width: 3.5; transition: rotate 0.09s }
.valve.open .flap { rotate: -42deg }
.rank circle { fill: var(--ink) }
.stage .rank text { fill: var(--sea); font-size: 15px }

.chamber .limit { fill: transparent; stroke: var(--flesh); stroke-opacity: 0.45; stroke-width: 1.5; stroke-dasharray: 3 6 }
.chamber .wall { fill: url(#muscle); stroke: var(--flesh); stroke-width: 4.5 }
.chamber .notch { fill: var(--flesh) }
.chamber text { font: 700 22px var(--font-heading) }
.socket { fill: #0006; stroke: #ffffff8c; stroke-width: 1.5 }

.chamber, .latch { cursor: pointer; outline: none }
.chamber .muscle { transition: scale 0.25s cubic-bezier(0.3, 1.8, 0.6, 1) }
.chamber.pressed .muscle { scale: 1.04 0.93 }
.chamber:hover .wall, .chamber.pressed .wall { stroke: #ffdce7 }
.chamber.hinted .wall { stroke: var(--gold) }
.chamber.refused .muscle { animation: strain 0.4s }
.chamber:focus-visible .limit, .latch:focus-visible .reach { stroke: #fff; stroke-opacity: 1; stroke-width: 3; stroke-dasharray: none }
.chamber:focus-visible .limit { scale: 1.14 }

.latch .reach { fill: transparent }
.latch .bolt { fill: #f2b544; stroke: #4a3008; stroke-width: 2; transition: translate 0.14s }
.latch:hover .bolt { fill: #ffe3a6 }
.latch.shut .bolt { translate: 0 -34px }

.cuff { stroke-width: 2.5 }
.gill .cuff { fill: #0f4a47; stroke: var(--gill) }
.frond { stroke: var(--gill); stroke-width: 2; animation: sway 2.2s ease-in-out infinite alternate }

.stalk { stroke: #b3925a; stroke-width: 5 }
.organ { color: #c9b58f }
.organ .cuff { fill: #4a3813; stroke: var(--gold) }
.organ .bulb { fill: #1d1a1c; stroke: #b3925a; stroke-width: 2 }
.organ .halo { display: none; fill: url(#halo); animation: kindle 0.6s; pointer-events: none }
.organ .gulp { fill: none; stroke: var(--gold); stroke-width: 4; opacity: 0; animation: gulp 0.8s ease-out }
.organ svg { width: 32px; height: 32px }
.meter { stroke: #ffffff38; stroke-width: 6; transition: stroke 0.2s }
.meter.filled { stroke: var(--blood) }
.organ.fed { color: #fff3d0 }
.organ.fed .bulb { fill: #5c4210; stroke: var(--gold); transition: fill 0.5s }
.organ.fed .halo { display: inline }

@keyframes sway { from { rotate: -7deg } to { rotate: 7deg } }
@keyframes strain { 25%, 75% { scale: 1.07 0.93 } 50% { scale: 0.95 1.05 } }
@keyframes beckon { to { opacity: 0; scale: 1.45 } }
@keyframes kindle { from { opacity: 0 } }
@keyframes gulp { from { opacity: 0.9 } to { scale: 2.1 } }
