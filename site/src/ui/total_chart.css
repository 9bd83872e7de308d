svg { display: block; width: 100%; height: auto; margin-block: .5rem }
text { font-size: 11px; fill: var(--muted-foreground) }
line { stroke: var(--border); stroke-dasharray: 3 3 }
polygon { fill: var(--discount-soft) }
.totals { fill: none; stroke: var(--discount); stroke-width: 2; stroke-linejoin: round }
.drop { stroke: var(--destructive); stroke-width: 4; stroke-linecap: round; stroke-dasharray: none }
.here { fill: var(--card); stroke: var(--foreground); stroke-width: 2 }
