.chalk { fill: none; stroke: var(--chalk); stroke-linecap: round; stroke-linejoin: round }
.smudge { stroke-width: 10; stroke-opacity: 0.07 }
.grain { stroke-width: 5.5; stroke-opacity: 0.4; stroke-dasharray: 2 3 1 2 4 2 1 5; stroke-linecap: butt }
.core { stroke-width: 2.6; stroke-opacity: 0.85; stroke-dasharray: 23 3 9 3 37 4 }

.sculpture, .object { outline: none }
.halo { fill: none; stroke-width: 34; stroke-linecap: round; stroke-linejoin: round }
.doomed, .aimed .halo, .object:focus-visible .halo { stroke: #ff6a4d70 }
.turnable .halo, .turning .object:focus-visible .halo { stroke: #ffe27a66 }

.heat { fill: transparent; animation: cool 3.5s ease-out }

@keyframes cool {
  0% { fill: #fff }
  15% { fill: #ffd257 }
  50% { fill: #f0561d }
}
