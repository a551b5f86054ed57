<style>
.road { fill: #c9c6bf }
.outer-road, .key rect { fill: #dddad3 }
.key text { font-family: Georgia, serif; font-size: 14px; text-anchor: start }
.road-name { font-family: Georgia, serif; font-size: 14px; font-style: italic; stroke: #c9c6bf; stroke-width: 3; stroke-linejoin: round; paint-order: stroke }
</style>
