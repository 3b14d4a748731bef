.buttons { display: flex; align-items: center; gap: 2px }
.caption { margin-inline-end: 6px; color: var(--muted-foreground) }
.icon[aria-pressed="true"] { background: var(--crane); color: #14110f }
