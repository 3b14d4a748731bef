.buttons { display: flex; align-items: center; gap: 2px }
.tools { display: flex; flex-wrap: wrap; gap: 14px }
.caption { margin-inline-end: 6px; color: var(--muted-foreground) }
.icon[aria-pressed="true"] { background: var(--crane); color: #14110f }

/* On a narrow screen, Unveil joins the title, and the tools share the row below. */
@media (max-width: 860px) and (orientation: portrait) {
  .tools { order: 1; width: 100%; justify-content: space-between; gap: 0 }
}

/* A phone has only room for the icons, so the words are left to screen readers. */
@media (max-width: 520px), (max-height: 500px) {
  .tools { gap: 4px }
  .tools span { position: absolute; width: 1px; overflow: hidden; clip-path: inset(50%) }
  .caption { display: none }
}
