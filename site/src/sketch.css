/* As on the stage, the street spills out of its SVG. */
svg { display: block; width: 100%; height: 100%; overflow: visible }
.place-number { fill: white; font-size: 42px; font-weight: 700; text-anchor: middle }
