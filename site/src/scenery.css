.walls { fill: #172033 }
.windows { fill: #1f2a42 }
.windows.lit { fill: #6f6852 }

.lawn { fill: #112426 }
.tree { fill: #16362f }
.crown { fill: #1b4237 }

.water { fill: #0d2238 }
.hull { fill: #34486a }
.shore, .pier, .swell { fill: none }
.shore { stroke: #1b3857; stroke-width: 0.14 }
.pier { stroke: #28344d; stroke-width: 0.45 }
.swell { stroke: #1d4268; stroke-width: 0.06; stroke-linecap: round }
