@import "stet/look";

@palette { color: #ffb020 }

:root {
  --marigold: #ffc247;
  --background: #231224;
  --card: #2e1830;
  --popover: #2e1830;
  --radius: 10px;
  --font-heading: Rockwell, Georgia, "DejaVu Serif", serif;
}

@media (prefers-reduced-motion: reduce) {
  * { animation: none !important; transition: none !important }
}
