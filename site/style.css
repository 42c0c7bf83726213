@import "stet/look";

@palette { color: #ffb020 }

:root {
  --marigold: #ffc247;
  --background: light-dark(white, #231224);
  --card: light-dark(white, #2e1830);
  --popover: light-dark(white, #2e1830);
  --secondary: light-dark(white, #4f2b4a);
  --accent: light-dark(white, #4f2b4a);
  --muted: light-dark(white, #43233f);
  --muted-foreground: light-dark(#555, #cdb9c9);
  --input: light-dark(#767676, #a98aa5);
  --radius: 10px;
  --font-heading: Rockwell, Georgia, "DejaVu Serif", serif;
}

@media (prefers-reduced-motion: reduce) {
  * { animation: none !important; transition: none !important }
}
