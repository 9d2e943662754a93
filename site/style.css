@import "stet/look";
@import "./styles/page.css";
@import "./styles/panel.css";
@import "./styles/bodies.css";
@import "./styles/stage.css";
@import "./styles/caption.css";
@import "./styles/trace.css";
@import "./styles/narrow.css";

@palette { color: #f2b544; gray: cool }

:root {
  --sea: #07121d;
  --ink: #f3ead9;
  --faint: #a3b3c2;
  --line: #ffffff1f;
  --gold: #ffd27a;
  --blood: #ff5c66;
  --flesh: #f59ab5;
  --gill: #6fe8cf;
  --font-heading: "Iowan Old Style", "Palatino Linotype", Palatino, Georgia, "Liberation Serif", serif;
  --radius: 12px;
  color-scheme: dark;
}

body { background: var(--sea); color: var(--ink) }

/* Each creature tints its body, and the water round it. */
.mudpip  { --hue: 140 }
.gulper  { --hue: 225 }
.mothray { --hue: 305 }
.jelly   { --hue: 270 }
.crab    { --hue: 45 }
.whelk   { --hue: 175 }
.whale   { --hue: 245 }
.octopus { --hue: 340 }

@media (prefers-reduced-motion: reduce) {
  .page * { animation: none !important }
}
