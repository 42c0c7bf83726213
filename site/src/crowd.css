.hair { fill: #24140f }
.face { fill: none; stroke: #24140f; stroke-width: 1.6; stroke-linecap: round }

.arms {
  fill: none;
  stroke-width: 6;
  stroke-linecap: round;
  stroke-linejoin: round;
  transform-origin: 0 -26px;
  scale: 0.9 -0.9;
  transition: scale 0.25s;
}

.front-row :is(rect, circle, .hair) { fill: #33172f }
.front-row :is(.arms, .face) { stroke: #33172f }

:global(.cheering) .arms { scale: 1 1 }
:global(.cheering) .onlooker { animation: jump 0.26s ease-out 24 alternate }

@keyframes jump {
  to { translate: 0 -7px }
}
