p { margin: 0; white-space: nowrap }
progress { width: 64px; accent-color: var(--crane) }

.tally { display: flex; align-items: center; gap: 10px; font-weight: 600; font-variant-numeric: tabular-nums }
.activity { flex: 1 1 21rem; overflow: hidden; text-overflow: ellipsis; color: var(--muted-foreground) }
