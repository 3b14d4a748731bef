.machinery { stroke: #14110f; stroke-width: 1.5; stroke-linejoin: round }
.cable { fill: none; stroke: #9aa4ab; stroke-width: 1.8 }
.iron { fill: #737b84 }
.red { fill: #c8402f }
.yellow { fill: var(--crane) }
.lamp { fill: #ffe9a6 }
.vents { stroke-width: 2.5 }
.stripes { fill: #14110f; stroke: none }

.field { fill: none; stroke: none; stroke-width: 2; stroke-linecap: round; stroke-dasharray: 5 5 }
.energized .field { stroke: #8fe3ffaa }

.sparks circle { fill: #cdeeff; animation: flash 0.3s forwards }

.sparks path {
  fill: none;
  stroke: #ffd873;
  stroke-width: 2;
  stroke-linecap: round;
  stroke-dasharray: 12 70;
  animation: fly 0.3s ease-out forwards;
}

@keyframes flash { to { fill-opacity: 0 } }
@keyframes fly { to { stroke-dashoffset: -52 } }
