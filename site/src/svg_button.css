.focus-ring { display: none; pointer-events: none }
:focus-visible > .focus-ring { display: inline }

/* These are the window's pixels, however small the picture is drawn. */
rect { fill: none; stroke: white; stroke-width: 3px; vector-effect: non-scaling-stroke }
.edge { stroke: #120a20; stroke-width: 7px }
