form { container-type: inline-size; display: flex; height: 100%; flex-direction: column; gap: 8px; padding: 14px 16px 16px }

/* The text is larger by touch, so the count and Start over need some of the padding. */
@media (pointer: coarse) {
  form { padding-inline: 12px }
}

.sliders { display: grid; grid-template-columns: minmax(0, 1fr); flex: 1; gap: 8px 16px; align-content: space-around }

.slider {
  gap: 2px;

  span { display: flex; align-items: center; gap: 6px; font-weight: 500; white-space: nowrap }
  b { margin-left: auto; font-variant-numeric: tabular-nums; color: var(--primary-text) }
  input { width: 100%; margin: 0 }
}

/* It keeps room for its longest words, so that no slider moves while it's being dragged. The look
   would take it out of the layout while it's empty, as it is during a flight. */
.estimate { position: static; min-height: 3lh; align-content: center; line-height: 1.3 }

/* The longest estimate fits on one line here, whatever size the text is. */
@container (width >= 23.5em) {
  .estimate { min-height: 2lh }
}

.estimate p { margin: 0; font-weight: 600; color: var(--primary-text) }
.estimate .outside { color: #b84300 }
small { display: block; font-size: 13px; line-height: 1.3; color: var(--muted-foreground) }

.allowance { display: grid; grid-template-columns: minmax(0, 1fr) auto; align-items: baseline; gap: 4px }
.allowance p { margin: 0; white-space: nowrap }
.allowance .link { font-size: 0.9rem; white-space: nowrap }
.allowance small { grid-column: 1 / -1 }
.allowance b { font-size: 1.3rem }

.bar { grid-column: 1 / -1; display: flex; height: 10px; overflow: hidden; border-radius: 5px; background: #e6e9ee }
.bar div { transition: width 0.25s }
.spare { background: var(--primary) }
.cost { background: repeating-linear-gradient(120deg, #e5532e 0 4px, #ffb59c 4px 7px) }

/* A contrast theme would clear these backgrounds, so they're drawn in its own colors. */
@media (forced-colors: active) {
  .bar { forced-color-adjust: none; background: Canvas; outline: 1px solid CanvasText }
  .spare { background: CanvasText }
  .cost { background: repeating-linear-gradient(120deg, Canvas 0 3px, CanvasText 3px 6px) }
}

.launch { width: 100%; min-height: 48px; font-size: 1.15rem; font-weight: 700 }
.launch.primary:not([aria-disabled="true"]) { background: #d9431f; border-color: #d9431f; box-shadow: 0 3px 0 #9e2d12 }
.launch.primary:not([aria-disabled="true"]):hover { background: #c73a18 }

/* On a phone the sliders are in pairs, and the close-up is an inset beside the allowance and Launch. */
@media (width <= 700px) {
  form { padding: 10px 12px 14px }
  .sliders { grid-template-columns: repeat(2, minmax(0, 1fr)) }
  .slider span { flex-wrap: wrap; gap: 0 6px }
  .slider b { width: 100% }

  .allowance, .launch { width: var(--beside-inset); margin-left: auto }
  .launch { white-space: normal; line-height: 1.15 }

  /* The inset leaves no room for Start over beside the count, so it goes beside the bar. */
  .allowance { grid-template-rows: auto 22px; align-items: center; gap: 0 }
  .allowance p { grid-column: 1 / -1 }
  .allowance .bar { grid-area: 2 / 1 }
  .allowance .link { margin-left: 10px }
}

/* On the narrowest phones, even the count by itself needs smaller text to fit beside the inset. */
@media (width <= 340px) {
  .allowance p { font-size: 14px }
}
