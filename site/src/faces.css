.hair { fill: #24140f }
.braids, .headband, .brows { fill: none; stroke: #24140f; stroke-linecap: round; stroke-linejoin: round }
.braids { stroke-width: 6 }
.headband { stroke: #ffb020; stroke-width: 3.6 }
.brows { stroke-width: 1.4 }
.mouth { fill: #5c1a14; stroke: #5c1a14; stroke-linejoin: round }
.mouth.gritted { fill: white }
.sweat { fill: #8fdcff; stroke: #2b87b8; stroke-width: 0.8; animation: drip 1.1s ease-in infinite }

@keyframes drip {
  to { translate: -3px 12px; opacity: 0 }
}
