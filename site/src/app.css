main {
  display: grid;
  grid-template-columns: minmax(0, 1fr);
  gap: 0.9rem;

  /* The drawings grow with the width, so a short window gets a narrower page. */
  max-width: clamp(62rem, 168dvh, 92rem);
  margin-inline: auto;
  padding: 1rem 1.5rem;
  outline: none;
}

header { display: flex; gap: 1rem; align-items: center; justify-content: space-between; }
.sound { display: flex; flex: none; gap: 0.5rem; justify-content: end; }
h1 { font-size: clamp(1.4rem, 4vw, 2rem); font-weight: 500; color: var(--brass); }
h2 { font: 500 1.4rem var(--font-heading); }
.alert { display: flex; gap: 1rem; align-items: center; justify-content: space-between; scroll-margin: 1rem; }
.alert button { flex: none; }
footer { max-width: 44rem; margin-inline: auto; font-size: 0.8rem; text-align: center; }

.bench { display: grid; grid-template: auto 1fr / minmax(0, 5fr) minmax(0, 7fr); gap: 0.9rem; margin: 0; padding: 0; }
.search { grid-row: span 2; display: grid; gap: 0.5rem; align-content: space-between; padding: 0.8rem 1.25rem 1rem; }
.windowsill { position: relative; }
.peek { position: absolute; inset: 0.5rem 0.5rem auto auto; }
.peek small { color: #aab2d6; font-size: 0.72rem; }
.heading { outline: none; }
.heading .row { min-height: 2rem; }

/* A long count takes two lines within the row, so that it doesn't push the chart down. */
#count { flex: 1; line-height: 1.1; text-align: end; }

/* Narrow layout. site/style.css explains the layouts and their widths. */
@media (max-width: 860px), (max-width: 53.75em) {
  main { max-width: 40rem; gap: 0.4rem; padding: 0.4rem 0.6rem 1rem; }

  /* Room is kept for both sound buttons, so that the chart doesn't move when one goes. */
  header { display: grid; grid-template-columns: minmax(0, 1fr) 11.5rem; gap: 0 0.4rem; }
  hgroup { display: contents; }
  h1 { grid-column: 1 / -1; line-height: 1.15; }
  hgroup p { font-size: 0.75rem; line-height: 1.25; }
  .sound { gap: 0.3rem; }
  .sound button { min-height: 2.25rem; padding: 0 0.5rem; font-size: 0.8rem; white-space: nowrap; }

  /* The scene, the chart and the result have to fit a phone together. So the chart comes first in
     its panel, which leaves a row under it for the result, and the rest follows. */
  .bench { grid-template: repeat(6, auto) / minmax(0, 1fr); gap: 0.4rem; }
  .search { grid-area: 2 / 1 / -1; grid-template-rows: subgrid; gap: 0.4rem; padding: 0.25rem 0.75rem 0.75rem; }
  .result { grid-area: 3 / 1; margin-inline: 0.75rem; border-width: 0 0 1px; border-radius: 0; background: none; }
  .search :global(.lantern) { grid-row: 3; }
  .heading { grid-row: 4; }
  .search :global(.controls) { grid-row: 5; }
}

/* Stacked layout */
@media (width < 20em) {
  main { padding-inline: 0.3rem; }
  header { grid-template-columns: minmax(0, 1fr); gap: 0.3rem; }
  .sound { justify-content: start; }
  .alert, .heading .row { flex-wrap: wrap; gap: 0.3rem 0.5rem; }
  .peek { position: static; justify-content: end; padding: 0 0.5rem 0.5rem; }
  .search { padding-inline: 0.4rem; }
  .result { margin-inline: 0.4rem; }
}
