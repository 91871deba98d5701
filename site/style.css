@import "stet/look";

@palette { color: #f0c069; gray: cool }

/* The layouts. A sheet's plain rules are for the wide one, where the result is beside the chart.
   Each of these adds to the ones above it:

     Snug      up to 1080px or 67.5em    Quick trials goes under the sliders.
     Narrow    up to 860px or 53.75em    There's one column, with the result under the chart.
     Phone     up to 560px or 35em       The sliders have a row to themselves.
     Stacked   under 20em                What's still side by side is stacked.

   A width comes twice so that the larger wins. The two are equal for text of 16px. The one in em
   makes room for larger text, and the one in px keeps room for the drawings when it's smaller.
   Stacked needs only em, since it takes large text to leave a screen that few letters wide.

   A media query can't use a variable, and the tests' simulated browser can't read max() in one. So
   the sheets in src repeat these numbers, each time under the layout's name. To move a width,
   search them for that name, and change test/large_text.mjs and src/layout.tests too. */

/* On a screen it's always night, whatever the device prefers. The light colors are for paper, where
   Stet's look turns the page light and its words dark. The build checks their contrast too. */
:root {
  color-scheme: dark;
  --background: light-dark(white, #0c1122);
  --muted-foreground: light-dark(#4a5373, #a6afce);
  --card: light-dark(white, #151c33);
  --border: #29334f;
  --ink: #0a0e1c;
  --brass: #f0c069;
  --moonlight: #e9eeff;
  --lamplight: #fff3c4;
  --radius: 10px;
  --font-heading: "Iowan Old Style", "Palatino Linotype", Palatino, Georgia, serif;
}

main button:not(.primary, [role=tab]) { background: #2b3660; }
main button:not(.primary, [role=tab]):hover { background: #3a4875; }
main :is(h2, p) { margin: 0; }

.panel {
  background: var(--card);
  border: 1px solid var(--border);
  border-radius: 16px;
  overflow: hidden;
}

.drawing {
  display: block;
  width: 100%;
  user-select: none;
}

:where(.drawing text) {
  fill: var(--muted-foreground);
  font-size: 13px;
  text-anchor: middle;
}

/* A contrast theme replaces what's behind a drawing, but none of the drawing's own colors. */
@media (forced-colors: active) { :where(.drawing text) { fill: CanvasText; } }

.metal-tin { --metal: #a9b8c9; }
.metal-copper { --metal: #dc8455; }
.metal-brass { --metal: #d4ad3f; }
.metal-jade { --metal: #4dbb94; }
.metal-garnet { --metal: #d6496a; }
.metal-midnight { --metal: #7178ee; }
