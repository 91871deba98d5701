.lantern { position: relative; display: grid; grid-template-columns: 8rem minmax(0, 1fr); gap: 0.6rem; align-items: center; line-height: 1.3; outline: none; }
button { grid-area: 1 / 1; padding-inline: 0; }
.words { grid-area: 1 / 2; }
.words:first-child { grid-column: 1 / -1; }
#places { color: var(--lamplight); font-weight: 600; }

/* Room is kept for a line of places and more than the longest explanation, so that the page never
   shifts as the words change. */
.lantern::before {
  content: "\A Not here. Timing 95%, strength 12 would have been half a beat off, not half a beat off.";
  grid-area: 1 / 2;
  white-space: pre-line;
  visibility: hidden;
}

/* Narrow layout */
@media (max-width: 860px), (max-width: 53.75em) {
  .lantern { padding-bottom: 0.4rem; border-bottom: 1px solid var(--border); font-size: 0.8rem; }

  /* The button is at the foot, so that whoever scrolls down to it has the words in view too. */
  button { align-self: end; }
}

/* Stacked layout */
@media (width < 20em) {
  .lantern { grid-template-columns: minmax(0, 1fr); }
  .words, .lantern::before { grid-column: 1; }
  button { grid-row: 2; }
}
