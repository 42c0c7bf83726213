.stage { height: 100%; margin: auto; user-select: none; touch-action: manipulation }

/* The street spills out of its SVG, to fill the box that the stage is in. */
svg { display: block; width: 100%; height: 100%; overflow: visible }
.backdrop { position: absolute; pointer-events: none }
.play { position: relative; will-change: opacity }

.morning { --sky-top: #7cc4ee; --sky-bottom: #ffeccb; --haze: #cdc9dc; --dusk: 0% }
.noon { --sky-top: #4aa8e8; --sky-bottom: #dcf3f7; --haze: #b9d6e4; --dusk: 0% }
.evening { --sky-top: #7d68bd; --sky-bottom: #ffdfb0; --haze: #d9b3cf; --dusk: 18%; --starlight: 0.3; --doorway: #ffe2a0 }
.night { --sky-top: #171443; --sky-bottom: #d9a3b4; --haze: #8e74ab; --dusk: 50%; --starlight: 0.85; --doorway: #ffd57a }

.outline { fill: #ffffff2b; stroke: #ffffffb0; stroke-width: 2; stroke-dasharray: 2 7; stroke-linecap: round }

.foothold { fill: #2a9d8f; stroke: #fff3dc; stroke-width: 2.5 }
.lane-end rect { fill: #ffd23f; stroke: #241540; stroke-width: 2 }
.lane-end path { stroke: #241540; stroke-width: 14; stroke-dasharray: 12 }

.place-number { fill: white; font-size: 42px; font-weight: 700; text-anchor: middle }

.climber { cursor: pointer; outline: none; -webkit-tap-highlight-color: transparent }
.climber { transition: translate 0.3s ease-out }

.reach { fill: transparent }
.climber:hover .figure { filter: url(#pointed-at) }
.climber[aria-pressed="true"] .figure { filter: url(#picked) }
.climber.harmed .figure { filter: url(#harmed); animation: shake 0.12s 4 }

.outcry { pointer-events: none }
.outcry path { fill: #c51624; stroke: white; stroke-width: 1.5 }
.outcry text { fill: white; font-size: 12px; font-weight: 700; text-anchor: middle }

@keyframes shake {
  25% { rotate: -3deg }
  75% { rotate: 3deg }
}
