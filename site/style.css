@import "stet/look";
@import "./layouts.css";

@palette { color: #ffb020 }

:root {
  --marigold: #ffc247;
  --background: light-dark(white, #231224);
  --card: light-dark(white, #2e1830);
  --popover: light-dark(white, #2e1830);
  --secondary: light-dark(white, #44233f);
  --accent: light-dark(white, #44233f);
  --muted: light-dark(white, #3a1e37);
  --muted-foreground: light-dark(#555, #cdb9c9);
  --radius: 10px;
  --font-heading: Rockwell, Georgia, "DejaVu Serif", serif;
}

/* A player's title keeps its spaces, and may be one long word. */
.pot-title { white-space: pre-wrap; overflow-wrap: anywhere }
dialog.confirm { overflow-wrap: anywhere }

@media (prefers-reduced-motion: reduce) {
  * { animation: none !important; transition: none !important }
}
