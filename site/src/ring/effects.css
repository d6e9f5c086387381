.ladder { stroke: #6b3a17; stroke-width: 4; }
.rungs { stroke: #a8692c; stroke-width: 42; stroke-dasharray: 5 19; }
.spotlight { fill: none; stroke: #4a0512; stroke-opacity: 0.36; stroke-width: 1600; }
