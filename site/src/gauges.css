text { text-anchor: middle; font-weight: 700 }
.backing { fill: #2b1830 }
.track { fill: #fffaf0 }
.bar { fill: #7fdca0; transition: width 0.3s, fill 0.3s }
.straining .bar { fill: #ffa53d }
.load { fill: #2b1830; font-size: 12px }
.load tspan { font-size: 11px; font-weight: 400 }
.stamina { fill: #ffd23f }
.stamina.spent { fill: #66506b }
.ground-load { fill: white; font-size: 16px }
.ground-total { fill: #fff3dc; font-size: 12.5px; font-weight: 400 }
