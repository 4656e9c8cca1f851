.picture { display: block; width: 100%; stroke-linecap: round; stroke-linejoin: round }
text { font-size: 14px; text-anchor: middle; fill: var(--muted-foreground) }
.place { font-size: 12px; font-style: italic }

.walls { fill: var(--plaster); stroke: var(--wood); stroke-width: 2 }
.roof { fill: none; stroke: var(--tone); stroke-width: 8; transition: stroke 0.3s }
.chimney { fill: var(--wood) }
.ground { stroke: var(--wood); stroke-width: 2 }
.table { fill: none; stroke: var(--wood); stroke-width: 5 }
.bowl { fill: #fff; stroke: var(--wood) }
.support { fill: none; stroke: var(--muted-foreground); stroke-width: 1.5; stroke-dasharray: 1 4 }
.arrowhead { fill: var(--muted-foreground) }

.halo { fill: var(--tone); opacity: 0; transition: opacity 0.3s }
.body { fill: var(--plaster); stroke: var(--input); stroke-width: 1.5; stroke-dasharray: 4 4; transition: fill 0.3s }
.counted .body { fill: var(--tone); stroke: none }
.counted text { fill: var(--foreground); font-weight: 600 }
.counted .halo { opacity: 0.15 }
