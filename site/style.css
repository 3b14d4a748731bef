@import "stet/look";

@palette { color: #e9b42c; gray: cool }

:root {
  --radius: 6px;
  --font-heading: Rockwell, "Roboto Slab", "DejaVu Serif", Georgia, serif;
  --crane: #e9b42c;
  --chalk: #f1efe6;
  --picked: #b6f06a;
}

/* The page is as wide as it can be while the whole scene still fits in the window. */
.page {
  display: grid;
  grid-template-columns: minmax(0, 1fr);
  align-content: center;
  gap: 10px;
  width: min(100% - 24px, max(900px, (100dvh - 116px) * 1400 / 780));
  min-height: 100dvh;
  margin: auto;
  padding-block: 8px;
}

.page > header, .page > footer {
  display: flex;
  flex-wrap: wrap;
  align-items: center;
  gap: 6px 14px;
}

h1 { margin: 0 auto 0 0; font-size: 1.35rem; white-space: nowrap }
h1 em { color: var(--crane); font-style: normal }

.scene { position: relative }
.scene > svg { will-change: transform; contain: paint }
.moving { position: absolute; inset: 0; width: 100%; border-radius: 10px; pointer-events: none }

.stage {
  display: block;
  width: 100%;
  border-radius: 10px;
  box-shadow: 0 0 0 1px #ffffff14, 0 12px 40px #0008;
  cursor: crosshair;
  touch-action: none;
  user-select: none;
  -webkit-user-select: none;
}

.stage.aiming { cursor: pointer }
.stage.choosing { cursor: grabbing }
.stage:not(:focus-visible) { outline: none }

.cursor { stroke: var(--crane); stroke-width: 3; stroke-linecap: round }

/* The keys are explained only while someone is using them, and in the sky, clear of the cursor. */
.keys {
  display: none;
  position: absolute;
  inset: 0 0 auto;
  margin: 0;
  padding: 6px 12px;
  border-radius: 10px 10px 0 0;
  background: #14110fd9;
  color: var(--chalk);
  text-align: center;
  pointer-events: none;
}

.stage:focus-visible ~ .keys { display: block }

/* The rules work out what's under the pointer, so the browser needn't. It also keeps a pointer's
   click from a piece's own handler, which is for assistive software. */
.stage * { pointer-events: none }

/* An upright screen has no room for the notes on the wall, so this stands in for them. */
.hint { display: none; margin: 0; text-align: center; color: var(--crane) }

@media (orientation: portrait) {
  .page { width: min(100% - 16px, max(340px, (100dvh - 254px) * 700 / 780)) }
  .page > header, .page > footer { justify-content: space-between; column-gap: 6px }
  .hint { display: block }
}

/* On a phone that's held sideways, the controls go beside the scene. */
@media (orientation: landscape) and (max-height: 500px) {
  .page {
    grid-template-columns: minmax(0, 1fr) 200px;
    width: min(100% - 16px, (100dvh - 16px) * 1400 / 780 + 210px);
  }

  .page > header, .page > footer { gap: 4px }
  .scene { grid-area: 1 / 1 / 3; align-self: center }
  h1 { font-size: 1rem }
}

@media (max-width: 520px) {
  h1 { font-size: 1.15rem }
}

@media (prefers-reduced-motion: reduce) {
  .moving .sparks, .moving .splash { display: none }
}
