.plan { --mark: #8fe3ff }
.job { animation: appear 0.4s }

.shape { fill: none; stroke: var(--mark); stroke-opacity: 0.2; stroke-width: 16; stroke-linejoin: round }
.division { fill: var(--mark); stroke: #14110f }
.pin { stroke: var(--mark); stroke-width: 2 }

.tag circle { fill: #10222b; stroke: var(--mark); stroke-width: 1.5 }
.tag text { fill: var(--mark); font-size: 13px; font-weight: 700; text-anchor: middle }
.choice circle { fill: var(--mark) }
.choice text { fill: #10222b }

@keyframes appear { from { opacity: 0 } }
