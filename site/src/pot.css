.pot, .splash { transition: translate 0.3s; pointer-events: none }
.string { fill: none; stroke: #a9702f; stroke-width: 2.5; transition: d 0.3s }
.marigolds { fill: none; stroke: #ff7a1a; stroke-width: 13; stroke-linecap: round; stroke-dasharray: 0 11 }
.yellow { stroke: #ffd23f; stroke-dasharray: 0 33 }
.clay { fill: #c8502a; stroke: #7d2c14; stroke-width: 1.5; stroke-linejoin: round }
.curd { fill: #fffdf5 }
.paint { fill: none; stroke: #ffd23f; stroke-width: 2.6; stroke-linecap: round; stroke-linejoin: round }
.dotted { stroke: white; stroke-width: 3; stroke-dasharray: 0 7 }
.glow { fill: #fff3b0; opacity: 0.35; animation: glow 1.6s ease-in-out infinite alternate }
.falling { opacity: 0; animation: fall cubic-bezier(0.5, 0, 1, 0.7) }
.flying { translate: 150px 0; animation: fly 1.6s cubic-bezier(0.1, 0.8, 0.3, 1) }

@keyframes glow {
  to { scale: 1.15; opacity: 0.15 }
}

@keyframes fall {
  from, 75% { opacity: 1 }
  to { translate: 0 380px }
}

@keyframes fly {
  from { translate: 0 0; rotate: 540deg }
}
