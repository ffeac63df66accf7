@import "stet/look";

@palette { color: #f4c152 }

:root {
  --radius: 10px;
  --font-heading: "Iowan Old Style", Palatino, Georgia, "DejaVu Serif", serif;
  --water: #4cc9f0;
  --starved: #ff8a3d;
  --hydrant: #f0484f;
  --brass: #f4c152;
  --ink: #221a33;
  --motion: paused;
}
