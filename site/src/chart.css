/* The axes' labels are drawn outside the picture, in this padding. */
.chart { padding: .75rem 1.25rem 2.6rem 3.75rem }
.chart > svg { display: block; width: 100%; height: clamp(13rem, 32vw, 19rem); overflow: visible }

text { font-size: 12px; fill: var(--muted-foreground) }
.distance { text-anchor: end }
.time { text-anchor: middle }
.grid { stroke: var(--border) }
.area { fill: var(--primary); opacity: .12 }
.dot { fill: var(--primary-text); stroke: var(--card); stroke-width: 2 }
.camp { overflow: visible }
.finish { fill: var(--card); stroke: var(--foreground); stroke-width: 2 }

/* Each of these styles a part of the chart, and its sample in the legend. */
.leg { stroke: var(--primary-text); stroke-width: 3; stroke-linecap: round; border-top: 3px solid var(--primary-text) }
.gap { stroke-dasharray: 0 7; border-top: 3px dotted var(--primary-text) }
.estimate { stroke: var(--muted-foreground); stroke-width: 2; stroke-dasharray: 7 6; border-top: 2px dashed }
.tent { fill: var(--foreground); stroke: var(--card); background: var(--foreground) }
.night, .hidden { --shade: #6f758a1a; fill: var(--shade); background: var(--shade) }
.hidden { --shade: #8a68f040 }

.legend { display: flex; flex-wrap: wrap; gap: .3rem 1.25rem; margin: 0; padding: 0; list-style: none; font-size: .82rem; color: var(--muted-foreground) }
.legend li { display: flex; align-items: center; gap: .45rem; margin: 0 }
.legend i { width: 1.3rem }
.legend .tent { width: .9rem; height: .8rem; clip-path: polygon(0 100%, 50% 0, 100% 100%) }
.legend .night, .legend .hidden { height: .8rem }

@media (max-width: 48rem) {
  .chart { padding-inline: 3.1rem .6rem }
  .odd { display: none }
}
