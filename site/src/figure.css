.limb { fill: none; stroke-linecap: round; stroke-linejoin: round; transition: d 0.3s }
.shorts { stroke: #fffaf0; stroke-dasharray: 22 99 }
.sleeve { stroke-dasharray: 9 99 }
.name, .weight { fill: white; font-weight: 700; text-anchor: middle }
.name { font-size: 10.5px }
.balancing { animation: wobble 1.1s ease-in-out infinite alternate }

@keyframes wobble {
  from { rotate: -2deg }
  to { rotate: 2deg }
}
