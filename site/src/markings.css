.outline { fill: #ffffff2b; stroke: #ffffffb0; stroke-width: 2; stroke-dasharray: 2 7; stroke-linecap: round }

.foothold { fill: #2a9d8f; stroke: #fff3dc; stroke-width: 2.5 }
.lane-end rect { fill: #ffd23f; stroke: #241540; stroke-width: 2 }
.lane-end path { stroke: #241540; stroke-width: 14; stroke-dasharray: 12 }
