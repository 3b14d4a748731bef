.lights, .mark, .aura, .rope { fill: none; stroke-linecap: round; stroke-linejoin: round }

.lights { stroke: var(--picked); stroke-width: 34; opacity: 0.22 }
.mark { stroke: #ff5238; stroke-width: 38; stroke-opacity: 0.5 }
.rope { stroke: var(--picked); stroke-width: 2; stroke-opacity: 0.6; stroke-dasharray: 2 7 }

.ghost { opacity: 0.75 }
.aura { stroke: var(--picked); stroke-width: 28; stroke-opacity: 0.7 }
