.arrow { cursor: pointer; outline: none; -webkit-tap-highlight-color: transparent }
.reach { fill: transparent }
.disc { fill: #ffd23f; stroke: white; stroke-width: 3; filter: drop-shadow(0 2px 2px #0006); transition: scale 0.12s }
.arrow path { fill: none; stroke: #3b1d12; stroke-width: 3.5; stroke-linecap: round; stroke-linejoin: round }
.arrow:hover .disc { scale: 1.15 }
.suggested .disc { fill: #7fdca0; animation: beckon 0.5s ease-in-out infinite alternate }
.unsafe .disc { fill: #fff0f0; stroke: #d61f2c; stroke-width: 2; stroke-dasharray: 5 4; filter: none }
.unsafe path { stroke: #d61f2c }

.change { pointer-events: none }
.change rect { fill: #14763f; stroke: white; stroke-width: 1.5 }
.heavier rect { fill: #b34700 }
.change text { fill: white; font-size: 13px; font-weight: 700; text-anchor: middle }

@keyframes beckon {
  to { scale: 1.25 }
}
