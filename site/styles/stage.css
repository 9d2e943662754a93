/* The circulation. */
.stage { user-select: none; -webkit-user-select: none; -webkit-tap-highlight-color: transparent; touch-action: manipulation }
.stage text { text-anchor: middle; dominant-baseline: central; fill: var(--ink); font-weight: 700 }

.tube-wall, .tube-bore, .stalk, .frond, .flap, .meter { fill: none; stroke-linecap: round }
.tube-wall { stroke: #a8607f; stroke-width: 32; transition: stroke 0.2s }
.tube-bore { stroke: #200f1d; stroke-width: 27 }

.bead { pointer-events: none }
.bead.red { fill: url(#red-bead) }
.bead.blue { fill: url(#blue-bead) }

.flap { stroke: var(--ink); stroke-width: 3.5 }
.rank circle { fill: var(--ink) }
.stage .rank text { fill: var(--sea); font-size: 15px }

.chamber .limit { fill: transparent; stroke: var(--flesh); stroke-opacity: 0.45; stroke-width: 1.5; stroke-dasharray: 3 6 }
.chamber .wall { fill: url(#muscle); stroke: var(--flesh); stroke-width: 4.5 }
.chamber .notch { fill: var(--flesh) }
.chamber text { font: 700 22px var(--font-heading) }
.socket { fill: #0006; stroke: #ffffff8c; stroke-width: 1.5 }

.cuff { stroke-width: 2.5 }
.gill .cuff { fill: #0f4a47; stroke: var(--gill) }
.frond { stroke: var(--gill); stroke-width: 2; animation: sway 2.2s ease-in-out infinite alternate }

.stalk { stroke: #b3925a; stroke-width: 5 }
.organ { color: #c9b58f }
.organ .cuff { fill: #4a3813; stroke: var(--gold) }
.organ .bulb { fill: #1d1a1c; stroke: #b3925a; stroke-width: 2; transition: fill 0.5s }
.organ .halo { fill: url(#halo); opacity: 0; transition: opacity 0.6s; pointer-events: none }
.organ .gulp { fill: none; stroke: var(--gold); stroke-width: 4; opacity: 0; animation: gulp 0.8s ease-out }
.organ svg { width: 32px; height: 32px }
.meter { stroke: #ffffff38; stroke-width: 6; transition: stroke 0.2s }
.meter.filled { stroke: var(--blood) }
.organ.fed { color: #fff3d0 }
.organ.fed .bulb { fill: #5c4210; stroke: var(--gold) }
.organ.fed .halo { opacity: 1 }

@keyframes sway { from { rotate: -7deg } to { rotate: 7deg } }
@keyframes gulp { from { opacity: 0.9 } to { scale: 2.1 } }
