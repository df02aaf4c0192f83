@import "stet/look";

@palette { color: #1d6fb8 }

:root {
  --font-sans: ui-rounded, system-ui, sans-serif;
  --font-size: 14px;
  --radius: 10px;
  --ink: #1f3148;
  --paper: #f6f1e4;

  /* A flight scrolls the field into view, so it has to fit the window. */
  --tallest-field: max(100svh - 16px, 300px);
}

body, .page { background: var(--paper); color: var(--ink) }

canvas { display: block; width: 100%; height: 100%; min-height: 0 }

.page { max-width: 1500px; margin: 0 auto; padding: 0 16px 32px }

.masthead {
  display: flex;
  flex-wrap: wrap;
  align-items: center;
  gap: 4px 24px;
  padding: 10px 0;

  h1 { margin: 0 auto 0 0; font-size: 1.35rem; font-weight: 800 }
}

.page > .alert { margin: 0 0 12px }

.panel {
  min-width: 0;
  overflow: hidden;
  border-radius: 14px;
  background: #fff;
  box-shadow: 0 1px 2px #1f314822, 0 4px 14px #1f314810;
}

.board {
  display: grid;
  grid-template:
    "close-up field   field  air" minmax(0, 1fr)
    "controls field   field  air" 230px
    "controls debrief thrust height" 216px
    / 300px minmax(0, 1.6fr) minmax(0, 1fr) minmax(280px, 1.15fr);
  gap: 12px;
  height: clamp(640px, 100dvh - 76px, 940px);
}

.controls { grid-area: controls; overflow-y: auto; outline: none }

.field { grid-area: field; position: relative; max-height: var(--tallest-field); scroll-margin: 8px; outline: none }
.skip { position: absolute; top: 10px; right: 10px; background: #fff }

/* The rocket can reach any part of the picture, so its label goes underneath. */
.close-up {
  grid-area: close-up;
  display: grid;
  grid-template-rows: minmax(0, 1fr) auto;

  p { margin: 0; padding: 2px; text-align: center; font-weight: 600; font-variant-numeric: tabular-nums }
}

.panel h2 { margin: 0; font-size: 1rem; font-weight: 700 }

.chart {
  position: relative;
  display: grid;
  grid-template-rows: auto minmax(0, 1fr);
  margin: 0;

  figcaption { padding: 10px 14px 0; color: inherit; font-size: inherit; text-align: left }
  figcaption span { color: var(--muted-foreground); font-variant-numeric: tabular-nums }
  &:has(:focus-visible) { outline: 2px solid var(--primary); outline-offset: 2px }
}

.air { grid-area: air; grid-template-rows: minmax(0, 1fr) }
.air figcaption { position: absolute; inset: 0 0 auto; display: flex; justify-content: space-between; align-items: baseline }
.thrust { grid-area: thrust }
.height { grid-area: height }
.thrust canvas, .height canvas { cursor: crosshair; touch-action: pan-y }

.logbook { margin-top: 12px; padding: 12px 16px }
.logbook h2 { margin-bottom: 6px }

/* On a small laptop the report is narrow, so it needs more height to show the whole briefing. */
@media (max-width: 1279px) {
  .board { grid-template-rows: minmax(0, 1fr) 182px 264px }
}

/* By touch the text is larger, so the report needs more again. */
@media (pointer: coarse) and (width > 1120px) {
  .board { grid-template-rows: minmax(0, 1fr) 182px 264px }
}

/* The masthead stays on one line, and the board grows so that the field's heights aren't crowded. */
@media (pointer: coarse) and (1120px < width < 1280px) {
  .masthead { column-gap: 8px }
  .board { grid-template-rows: minmax(0, 1fr) 134px 312px; min-height: 674px }
}

/* On a tablet, the controls sit beside the field and everything else goes below. */
@media (max-width: 1120px) {
  .board {
    grid-template:
      "close-up field" 170px
      "controls field" 458px
      "air      debrief" minmax(150px, auto)
      "air      thrust" 180px
      "air      height" 200px
      / 300px minmax(0, 1fr);
    height: auto;
  }
}

/* In a short window, such as a phone's on its side, the report takes what the field gives up. */
@media (max-width: 1120px) and (max-height: 640px) {
  .board {
    grid-template:
      "close-up field" 170px
      "controls field" calc(var(--tallest-field) - 182px)
      "controls debrief" calc(628px - var(--tallest-field))
      "air      debrief" auto
      "air      thrust" 180px
      "air      height" 200px
      / 300px minmax(0, 1fr);
  }
}

/* On a phone, the close-up is an inset, so that the field and the controls share one screen. It
   goes in a corner of the controls, since a flight's path can go anywhere in the field. */
@media (max-width: 700px) {
  .page { padding: 0 8px 24px }
  .masthead { gap: 0; padding: 4px 0 8px }
  .masthead h1 { font-size: 1.15rem }

  .masthead [role="tablist"] { order: 1; width: 100%; gap: 0; justify-content: space-between }
  .masthead [role="tab"] { flex-direction: column; gap: 0; padding: 4px; font-size: 13px }

  .board {
    grid-template:
      "field" clamp(300px, 46svh, 460px)
      "controls" auto
      "debrief" minmax(150px, auto)
      "air" 400px
      "thrust" 190px
      "height" 210px
      / minmax(0, 1fr);
    gap: 8px;
  }

  .close-up { grid-area: controls; z-index: 1; place-self: end start; width: 92px; height: 92px; margin: 12px }
  .close-up p { display: none }
  .controls :is(.allowance, .launch, footer) { width: calc(100% - 104px); margin-left: auto }
  .controls footer { min-height: 96px }
  .controls :is(.launch, footer button) { white-space: normal; line-height: 1.15 }
  .skip { top: auto; bottom: 6px; right: 6px }
}
.logbook td:nth-last-child(2) { white-space: normal }
