@import "stet/look";

@palette { color: #e9b42c; gray: cool }

:root {
  --radius: 6px;
  --font-heading: Rockwell, "Roboto Slab", "DejaVu Serif", Georgia, serif;
  --crane: #e9b42c;
  --chalk: #f1efe6;
}

/* The page is as wide as it can be while the whole scene still fits in the window. */
.page {
  display: grid;
  grid-template-columns: minmax(0, 1fr);
  align-content: center;
  gap: 10px;
  width: min(100% - 24px, max(900px, (100dvh - 116px) * 1400 / 780));
  min-height: 100dvh;
  margin: auto;
  padding-block: 8px;
}

.page > header, .page > footer {
  display: flex;
  flex-wrap: wrap;
  align-items: center;
  gap: 6px 14px;
}

h1 { margin: 0 auto 0 0; font-size: 1.35rem; white-space: nowrap }
h1 em { color: var(--crane); font-style: normal }

.stage {
  display: block;
  width: 100%;
  border-radius: 10px;
  box-shadow: 0 0 0 1px #ffffff14, 0 12px 40px #0008;
  cursor: crosshair;
  touch-action: none;
  user-select: none;
  -webkit-user-select: none;
}

.stage.aiming { cursor: pointer }

/* The rules work out what's under the pointer, so the browser needn't. */
.stage * { pointer-events: none }
