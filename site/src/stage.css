.stage { display: block; width: 100%; height: 100%; user-select: none; touch-action: manipulation }

.morning { --sky-top: #7cc4ee; --sky-bottom: #ffeccb; --haze: #cdc9dc; --dusk: 0% }
.noon { --sky-top: #4aa8e8; --sky-bottom: #dcf3f7; --haze: #b9d6e4; --dusk: 0% }
.evening { --sky-top: #7d68bd; --sky-bottom: #ffdfb0; --haze: #d9b3cf; --dusk: 18%; --starlight: 0.3; --doorway: #ffe2a0 }
.night { --sky-top: #171443; --sky-bottom: #d9a3b4; --haze: #8e74ab; --dusk: 50%; --starlight: 0.85; --doorway: #ffd57a }

.outline { fill: #ffffff2b; stroke: #ffffffb0; stroke-width: 2; stroke-dasharray: 2 7; stroke-linecap: round }

.climber, .arrow { cursor: pointer; outline: none; -webkit-tap-highlight-color: transparent }
.climber { transition: translate 0.3s ease-out }

/* Halos overlap, so they mustn't take a click that's meant for a neighbor. */
.halo { fill: transparent; stroke-width: 2.5; pointer-events: none; transition: fill 0.15s }
.reach { fill: transparent }
.climber:hover .halo { fill: #fff6 }
.climber[aria-pressed="true"] .halo { fill: #fff2a8b0; stroke: #ffb020 }
.climber.harmed .halo { fill: #ff5c5c88; stroke: #d61f2c; stroke-width: 4 }
.climber.harmed { animation: shake 0.12s 4 }
.climber:focus-visible .halo, .arrow:focus-visible .disc { stroke: #241540; stroke-width: 4 }

.disc { fill: #ffd23f; stroke: white; stroke-width: 3; filter: drop-shadow(0 2px 2px #0006); transition: scale 0.12s }
.arrow path { fill: none; stroke: #3b1d12; stroke-width: 3.5; stroke-linecap: round; stroke-linejoin: round }
.arrow:hover .disc { scale: 1.15 }
.unsafe .disc { fill: #fff0f0; stroke: #d61f2c; stroke-width: 2; stroke-dasharray: 5 4; filter: none }
.unsafe path { stroke: #d61f2c }

.outcry { pointer-events: none }
.outcry path { fill: #c51624; stroke: white; stroke-width: 1.5 }
.outcry text { fill: white; font-size: 12px; font-weight: 700; text-anchor: middle }

@keyframes shake {
  25% { rotate: -3deg }
  75% { rotate: 3deg }
}
