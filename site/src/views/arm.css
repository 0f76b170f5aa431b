.links { fill: none; stroke: #5f7395; stroke-width: 13; stroke-linejoin: round }
.blade { fill: #a9b8d1 }
.joint { fill: #26344c; stroke: #8da0c0; stroke-width: 3 }
