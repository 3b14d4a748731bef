.note {
  fill: #f1efe6a8;
  font-family: "Chalkboard SE", "Segoe Print", "Comic Sans MS", "DejaVu Sans", sans-serif;
  text-anchor: middle;
}

.note path { fill: none; stroke: #e9b42c99; stroke-width: 2.5; stroke-linecap: round }

.sign rect { fill: #14110f; stroke: var(--picked); stroke-opacity: 0.5 }
.sign text { fill: var(--picked); text-anchor: middle }

.help { width: min(720px, 100vw - 16px); max-width: none }
.help h2 { outline: none }
.help p { margin: 0 0 12px }

.halves { display: flex; flex-wrap: wrap; gap: 8px 32px; margin-block: 14px }
.halves > div { flex: 2 1 18rem }
.halves > :global(dl) { flex: 1 1 13rem }
