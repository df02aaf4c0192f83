@import "stet/look";

@palette { color: #1d6fb8 }

:root {
  --font-sans: ui-rounded, system-ui, sans-serif;
  --font-size: 14px;
  --radius: 10px;
  --ink: #1f3148;
  --paper: #f6f1e4;
}

body { background: var(--paper); color: var(--ink) }

canvas { display: block; width: 100%; height: 100%; min-height: 0 }

.page { max-width: 1500px; margin: 0 auto; padding: 0 16px 32px }

.masthead {
  display: flex;
  flex-wrap: wrap;
  align-items: center;
  gap: 4px 24px;
  padding: 10px 0;

  h1 { margin: 0 auto 0 0; font-size: 1.35rem; font-weight: 800 }
}

.panel {
  min-width: 0;
  overflow: hidden;
  border-radius: 14px;
  background: #fff;
  box-shadow: 0 1px 2px #1f314822, 0 4px 14px #1f314810;
}

.board { display: grid; grid-template: 500px / 300px 1fr; gap: 12px }

.field { position: relative }
.skip { position: absolute; top: 10px; right: 10px }
