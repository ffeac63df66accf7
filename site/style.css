@import "stet/look";

@palette { color: #f4c152 }

/* It's always dusk on this street, so the page is dark whatever the device prefers. */
:root {
  --background: light-dark(white, #16132a);
  --card: light-dark(white, #201c38);
  --popover: light-dark(white, #292446);
  --muted: light-dark(white, #292446);
  --secondary: light-dark(white, #2d284d);
  --accent: light-dark(white, #2f2952);
  --border: #353057;
  --radius: 10px;
  --font-heading: "Iowan Old Style", Palatino, Georgia, "DejaVu Serif", serif;
  --water: #4cc9f0;
  --starved: #ff8a3d;
  --dry: #958ca3;
  --hydrant: #f0484f;
  --brass: #f4c152;
  --ink: #221a33;
  --motion: paused;
}

/* Each house has a color, which its row of the grid shares. Hydrants keep their red. */
.organ { --paint: var(--hydrant); }
.paint-2 { --paint: #c9a2f2; }
.paint-4 { --paint: #f5a3c7; }
.paint-6 { --paint: #9db4fa; }
.paint-8 { --paint: #f3e3b5; }
.paint-10 { --paint: #7fd8c4; }
.paint-12 { --paint: #e9dc74; }
.paint-14 { --paint: #8ccdf2; }
.paint-16 { --paint: #aee08a; }

/* Bubbles, puffs and spray only move while the music does. */
@media (prefers-reduced-motion: no-preference) {
  .playing { --motion: running; }
}

@media (prefers-reduced-motion: reduce) {
  .organ svg * { transition: none !important; animation: none !important; }
}

.toast { overflow-wrap: anywhere; }
