@import "stet/look";

@palette { color: #f0c069; gray: cool }

/* It's always night here, whatever the device prefers. */
:root {
  color-scheme: dark;
  --background: light-dark(white, #0c1122);
  --muted-foreground: light-dark(#4a5373, #a6afce);
  --card: light-dark(white, #151c33);
  --border: #29334f;
  --ink: #0a0e1c;
  --brass: #f0c069;
  --moonlight: #e9eeff;
  --lamplight: #fff3c4;
  --radius: 10px;
  --font-heading: "Iowan Old Style", "Palatino Linotype", Palatino, Georgia, serif;
}

main button:not(.primary, [role=tab]) { background: #2b3660; }
main button:not(.primary, [role=tab]):hover { background: #3a4875; }
main :is(h2, p) { margin: 0; }

.panel {
  background: var(--card);
  border: 1px solid var(--border);
  border-radius: 16px;
  overflow: hidden;
}

.drawing {
  display: block;
  width: 100%;
  user-select: none;
}

:where(.drawing text) {
  fill: var(--muted-foreground);
  font-size: 13px;
  text-anchor: middle;
}

/* A contrast theme replaces what's behind a drawing, but none of the drawing's own colors. */
@media (forced-colors: active) { :where(.drawing text) { fill: CanvasText; } }

.metal-tin { --metal: #a9b8c9; }
.metal-copper { --metal: #dc8455; }
.metal-brass { --metal: #d4ad3f; }
.metal-jade { --metal: #4dbb94; }
.metal-garnet { --metal: #d6496a; }
.metal-midnight { --metal: #7178ee; }
