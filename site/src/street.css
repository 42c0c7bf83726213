/* The stage and the sketch each have their sky's name as a class. */
:global(.morning) { --sky-top: #7cc4ee; --sky-bottom: #ffeccb; --haze: #cdc9dc; --dusk: 0% }
:global(.noon) { --sky-top: #4aa8e8; --sky-bottom: #dcf3f7; --haze: #b9d6e4; --dusk: 0% }
:global(.evening) { --sky-top: #7d68bd; --sky-bottom: #ffdfb0; --haze: #d9b3cf; --dusk: 18%; --starlight: 0.3; --doorway: #ffe2a0 }
:global(.night) { --sky-top: #171443; --sky-bottom: #d9a3b4; --haze: #8e74ab; --dusk: 50%; --starlight: 0.85; --doorway: #ffd57a }

.sky-top { stop-color: var(--sky-top) }
.sky-bottom { stop-color: var(--sky-bottom) }
.sun { fill: #fff7d6; stroke: #fff7d640; stroke-width: 26 }
.star { fill: white; opacity: var(--starlight, 0) }
.cloud { fill: white; opacity: calc(0.5 - var(--starlight, 0) / 2) }
.tower { fill: color-mix(in srgb, var(--haze) 65%, var(--sky-bottom)) }
.tower.nearer { fill: var(--haze) }
.tower-windows { stroke: #fff3c4; stroke-width: 8; stroke-dasharray: 9 11; opacity: 0.5 }
.road { fill: color-mix(in srgb, #7a5a58, #241540 var(--dusk)) }
.curb { fill: color-mix(in srgb, #c7a58f, #241540 var(--dusk)) }

.west { --paint: #f2b66d }
.east { --paint: #ec9a8c }
.wall { fill: color-mix(in srgb, var(--paint), #241540 var(--dusk)) }
.doors { stroke: var(--doorway, #3f7f86); stroke-width: 84; stroke-dasharray: 44 42 }
.awning { stroke: #fff3dc; stroke-width: 24 }
.stripes { stroke: #d9483b; stroke-dasharray: 20 }
.balusters { stroke: #6b3a2e; stroke-width: 32; stroke-dasharray: 4 9 }
.rails { stroke: #6b3a2e; stroke-width: 6 }
.sari { stroke: #ffe9a8; stroke-width: 3; stroke-dasharray: 3 2 }
.legs { stroke: #3d3050; stroke-width: 10 }
.flag { opacity: 0.6 }
.twine { fill: none; stroke: #fff9; stroke-width: 1.5 }

.hide { fill: #fdf6ea; stroke: #b9a58c; stroke-width: 1.2 }
.blanket { fill: #d12c6a; stroke: #ffb020; stroke-width: 2.5 }
.horns { fill: none; stroke: #ff7a1a; stroke-width: 4.5; stroke-linecap: round }
.muzzle { fill: #f0b4a8 }
.features { fill: none; stroke: #4a3028; stroke-width: 1.8; stroke-linecap: round }
.bell { fill: #ffb020 }
