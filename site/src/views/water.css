.ripples { fill: none; stroke: #9fe0dc30; stroke-width: 2; stroke-linecap: round }

.glow { fill: none; stroke: var(--picked); stroke-opacity: 0.25; stroke-width: 36; stroke-linecap: round; stroke-linejoin: round }
.chosen .glow, .moored .glow { stroke-opacity: 0.6 }

.spent { opacity: 0.45; animation: sink 2s }

.splash {
  fill: none;
  stroke: #d5f6f2;
  stroke-width: 3;
  opacity: 0;
  transform-box: fill-box;
  transform-origin: center;
  animation: splash 0.9s ease-out;
}

@keyframes sink { 0%, 50% { opacity: 1 } }
@keyframes splash { from { opacity: 1; scale: 0.1 } }
