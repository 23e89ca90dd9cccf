<style>
text { font-family: Helvetica, Arial, "Liberation Sans", sans-serif; font-size: 11px; fill: #222 }
polyline { fill: none }
.middle { text-anchor: middle }
.depth, .age { text-anchor: end }
.small { font-size: 9px }
.title { font-size: 20px; font-weight: bold }
.heading { font-size: 12px }
.group { font-weight: bold; fill: currentColor }
.caption { fill: #555 }
.warning, .flagged, .flagged-marker { fill: #c0201c; font-weight: bold }
.accepted-marker { fill: #222 }
.rejected { fill: #777; text-decoration: line-through }
.rejected-marker { fill: white; stroke: #777 }
.axis { stroke: #222; stroke-width: 0.8 }
.group-bar { stroke: currentColor; stroke-width: 3 }
.baseline { stroke: currentColor; stroke-width: 0.6 }
.silhouette { fill: currentColor }
.outline { fill: currentColor; fill-opacity: 0.1; stroke: currentColor; stroke-width: 0.6; stroke-linejoin: round }
.band { fill: #ece8de }
.pale-band { fill: #f7f5ef }
.zone-halo { stroke: white; stroke-width: 0.9; stroke-opacity: 0.7 }
.zone-line { stroke: #333; stroke-width: 0.9; stroke-dasharray: 5 3 }
.branch { stroke: #222; stroke-width: 0.8 }
.forest { color: #24593c }
.olive { color: #738a2b }
.ochre { color: #b9791a }
.rust { color: #8a4a3b }
.blue { color: #2b6c97 }
.violet { color: #74508f }
.teal { color: #23827e }
.slate { color: #5d6470 }
</style>
