@import "stet/look";

@palette { color: #1d6fb8 }

:root {
  --font-sans: ui-rounded, system-ui, sans-serif;
  --font-size: 14px;
  --radius: 10px;
  --ink: #1f3148;
  --paper: #f6f1e4;
}

body, .page { background: var(--paper); color: var(--ink) }

canvas { display: block; width: 100%; height: 100%; min-height: 0 }

.page { max-width: 1500px; margin: 0 auto; padding: 0 16px 32px }

.masthead {
  display: flex;
  flex-wrap: wrap;
  align-items: center;
  gap: 4px 24px;
  padding: 10px 0;

  h1 { margin: 0 auto 0 0; font-size: 1.35rem; font-weight: 800 }
}

/* A small tablet's masthead stays on one line, although touch makes its text larger. */
@media (pointer: coarse) and (1120px < width < 1280px) {
  .masthead { column-gap: 8px }
}

.page > .alert { margin: 0 0 12px }

.panel {
  min-width: 0;
  overflow: hidden;
  border-radius: 14px;
  background: #fff;
  box-shadow: 0 1px 2px #1f314822, 0 4px 14px #1f314810;
}

.controls { grid-area: controls; overflow-y: auto; outline: none }

.report { grid-area: report }

.field { grid-area: field; position: relative; max-height: var(--tallest-field); scroll-margin: 8px; outline: none }
.skip { position: absolute; top: 10px; right: 10px; background: #fff }

/* The rocket can reach any part of the picture, so its label goes underneath. */
.close-up {
  grid-area: close-up;
  display: grid;
  grid-template-rows: minmax(0, 1fr) auto;

  p { margin: 0; padding: 2px; text-align: center; font-weight: 600; font-variant-numeric: tabular-nums }
}

.panel h2 { margin: 0; font-size: 1rem; font-weight: 700 }

.chart {
  position: relative;
  display: grid;
  grid-template-rows: auto minmax(0, 1fr);
  margin: 0;

  figcaption { padding: 10px 14px 0; color: inherit; font-size: inherit; text-align: left }
  figcaption span { color: var(--muted-foreground); font-variant-numeric: tabular-nums }
  &:has(:focus-visible) { outline: 2px solid var(--primary); outline-offset: 2px }
}

.air { grid-area: air; grid-template-rows: minmax(0, 1fr) }
.air figcaption { position: absolute; inset: 0 0 auto; display: flex; justify-content: space-between; align-items: baseline }
.thrust { grid-area: thrust }
.height { grid-area: height }
.thrust canvas, .height canvas { cursor: crosshair; touch-action: pan-y }

/* The board has three layouts: a laptop's, a tablet's and a phone's. Its rows are worked out from
   these sizes. */
.board {
  --board-gap: 12px;
  --controls-width: 300px;
  --controls-height: 458px;

  /* This is the close-up's height on a tablet, and its least on a laptop. */
  --close-up-height: 170px;
  --column-height: calc(var(--close-up-height) + var(--board-gap) + var(--controls-height));

  /* A flight scrolls the field into view, so it has to fit the window. */
  --tallest-field: max(100svh - 16px, 300px);

  display: grid;
  gap: var(--board-gap);
}

/* On a laptop, the board fills the window under the masthead. The report is tall enough for the
   whole briefing, and the middle row is what that leaves of the controls' height. */
@media (width > 1120px) {
  .board {
    --report-height: 216px;

    /* In a field that's any shorter, Friday's heights would be crowded. */
    --shortest-field: 350px;
    --least-height: max(var(--column-height), var(--shortest-field) + var(--board-gap) + var(--report-height));

    grid-template:
      "close-up field  field  air" minmax(0, 1fr)
      "controls field  field  air" calc(var(--controls-height) - var(--board-gap) - var(--report-height))
      "controls report thrust height" var(--report-height)
      / var(--controls-width) minmax(0, 1.6fr) minmax(0, 1fr) minmax(280px, 1.15fr);
    height: clamp(var(--least-height), 100dvh - 76px, 940px);

    /* The briefing takes more lines if the report is narrow, or if touch makes the text larger. */
    @media (width <= 1279px) or (pointer: coarse) { --report-height: 264px }
    @media (width < 1280px) and (pointer: coarse) { --report-height: 312px }
  }
}

/* On a tablet, the controls sit beside the field and everything else goes below. */
@media (700px < width <= 1120px) {
  .board {
    grid-template:
      "close-up field" var(--close-up-height)
      "controls field" var(--controls-height)
      "air      report" minmax(150px, auto)
      "air      thrust" 180px
      "air      height" 200px
      / var(--controls-width) minmax(0, 1fr);

    /* In a window that's no taller than that column, such as a phone's on its side, the field ends
       partway down the controls. The report starts beside the rest of them. */
    @media (height <= 640px) {
      grid-template:
        "close-up field" var(--close-up-height)
        "controls field" calc(var(--tallest-field) - var(--close-up-height) - var(--board-gap))
        "controls report" calc(var(--column-height) - var(--tallest-field) - var(--board-gap))
        "air      report" auto
        "air      thrust" 180px
        "air      height" 200px
        / var(--controls-width) minmax(0, 1fr);
    }
  }
}

/* On a phone, the close-up is an inset, so that the field and the controls share one screen. It
   goes in a corner of the controls, since a flight's path can go anywhere in the field. */
@media (width <= 700px) {
  .page { padding: 0 8px 24px }
  .masthead { gap: 0; padding: 4px 0 8px }
  .masthead h1 { font-size: 1.15rem }

  .masthead [role="tablist"] { order: 1; width: 100%; gap: 0; justify-content: space-between }
  .masthead [role="tab"] { flex-direction: column; gap: 0; padding: 4px; font-size: 13px }

  .board {
    --board-gap: 8px;
    --inset-size: 92px;
    --inset-margin: 12px;

    /* controls.css and discovery.css give this width to whatever is level with the inset. */
    --beside-inset: calc(100% - var(--inset-size) - var(--inset-margin));

    grid-template:
      "field" clamp(300px, 46svh, 460px)
      "controls" auto
      "report" minmax(150px, auto)
      "air" 400px
      "thrust" 190px
      "height" 210px
      / minmax(0, 1fr);
  }

  .close-up { grid-area: controls; z-index: 1; place-self: end start; width: var(--inset-size); height: var(--inset-size); margin: var(--inset-margin) }
  .close-up p { display: none }
  .skip { top: auto; bottom: 6px; right: 6px }
}
