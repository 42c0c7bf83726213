.stage { height: 100%; margin: auto; user-select: none; touch-action: manipulation }

/* The street spills out of its SVG, to fill the box that the stage is in. */
svg { display: block; width: 100%; height: 100%; overflow: visible }
.backdrop { position: absolute; pointer-events: none }
.play { position: relative; will-change: opacity }

.climber { cursor: pointer; outline: none; -webkit-tap-highlight-color: transparent }
.climber { transition: translate 0.3s ease-out }

.reach { fill: transparent }
.climber:hover .figure { filter: url(#pointed-at) }
.climber[aria-pressed="true"] .figure { filter: url(#picked) }
.climber.harmed .figure { filter: url(#harmed); animation: shake 0.12s 4 }

.outcry { pointer-events: none }
.outcry path { fill: #c51624; stroke: white; stroke-width: 1.5 }
.outcry text { fill: white; font-size: 12px; font-weight: 700; text-anchor: middle }

@keyframes shake {
  25% { rotate: -3deg }
  75% { rotate: 3deg }
}
