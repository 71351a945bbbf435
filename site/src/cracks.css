.cracks {
  position: absolute;
  grid-area: 1 / 1 / 4 / -1;
  width: 100%;
  height: 100%;
  overflow: visible;
  pointer-events: none;
}

path { fill: none; stroke: light-dark(#17141b77, #ffffff55); stroke-width: 0.4; stroke-dasharray: 1; animation: spread 0.5s ease-in }

@keyframes spread { from { stroke-dashoffset: 1 } }
