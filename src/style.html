<style>
text { font-family: Helvetica, Arial, sans-serif; font-size: 10px; fill: #27231d; text-anchor: middle }
.paper { fill: #fdfbf4 }
.rule { fill: none; stroke: #27231d }
.parcel { stroke: #27231d; stroke-width: 1.2; stroke-linejoin: round }
.tract { fill: none; stroke: #27231d; stroke-width: 3.5 }
polygon { vector-effect: non-scaling-stroke }
.monument { fill: #fdfbf4; stroke: #27231d }
.name text { font-family: Georgia, serif; font-size: 15px }
.name .number { font-size: 34px; font-weight: bold }
.tag text { fill: #8a3324 }
.tag path { stroke: #8a3324; stroke-width: 0.6 }
.heading text { font-family: Georgia, serif; font-size: 14px; text-anchor: start }
.heading .title { font-size: 30px; letter-spacing: 4px }
.table text { font-size: 12px; text-anchor: end }
.table .caption { font-family: Georgia, serif; font-size: 16px; text-anchor: start }
.headings { font-weight: bold }
</style>
