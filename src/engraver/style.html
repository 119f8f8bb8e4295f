<style>
svg { stroke-linecap: round; stroke-linejoin: round }
path, circle, rect { fill: none; stroke: #2b2118; stroke-width: 2 }
text { fill: #2b2118; font-family: Georgia, "Times New Roman", "Liberation Serif", serif }
.caption { font-style: italic }
.heading { letter-spacing: 4px }
.paper { fill: #f7f0de }
.sheet { fill: #f7f0de; stroke: none }
.fine { stroke-width: .8 }
.bold { stroke-width: 3.5 }
.ruled { fill: url(#ruled); stroke: none }
.hatched { fill: url(#hatched) }
.enamel { fill: #fffdf6 }
.iron { fill: #b9b6ac }
.chain { stroke-width: 4.5; stroke-dasharray: 1 6 }
.plastic { fill: #dfeae4; fill-opacity: .72 }
.band { fill: #c9dbd3 }
.stitches { stroke-width: 1; stroke-dasharray: 4 4 }
.drops { stroke: #3d6f96; stroke-width: 1.6; stroke-dasharray: 20 11 7 14 }
.ripples { stroke: #3d6f96; stroke-width: 1.3 }
.tint { fill: currentColor }
.gleam { stroke: #fff; stroke-width: 3 }
.bubble { fill: #e4f1f7; stroke-width: 1.3 }
.jet { fill: #111 }
.timber { fill: #dfb571 }
.hole { stroke-width: 1.3 }
.colony { fill: currentColor; fill-opacity: .55; stroke: none }
.spore { fill: currentColor; stroke-width: .3 }
.leader { stroke-width: 1.6 }
.fair { color: #f2dac0 }
.tanned { color: #c48a55 }
.pale { color: #fcf9f4 }
.skin { fill: currentColor }
.toe { stroke-width: 1.3 }
.nail { fill: #fffdf6; stroke-width: .6 }
.painted { fill: #c5202a; stroke: #c5202a; stroke-width: 2 }
.freckles .spot { fill: #a35a28; stroke: none }
.mud .spot { fill: #5e4226; fill-opacity: .8; stroke: none }
.flecks .spot { fill: #fbf08e; stroke-width: .6 }
.fur { stroke-width: 1.3 }
.scar { stroke: #9c3b36; stroke-width: 2.6 }
.design { fill: #2b57a8; stroke: #2b57a8; stroke-width: 1 }
.veins { stroke: #4a6db0; stroke-width: 1.6 }
.embrace .plastic { fill-opacity: .55 }
.bag { fill: #eef5f0 }
.bands { stroke: #b0602e; stroke-width: 4 }
.green { color: #4f9a5c }
.white { color: #fff }
.blue { color: #4479c2 }
.amber { color: #e0a028 }
.violet { color: #8b5fb8 }
.red { color: #c53d35 }
.pink { color: #e8709a }
.black { color: #1d1d1d }
.gray { color: #82827f }
.orange { color: #ea7d1c }
</style>
<defs>
<pattern id="ruled" width="8" height="5" patternUnits="userSpaceOnUse"><path class="fine" d="M0 2h8" opacity=".55"/></pattern>
<pattern id="hatched" width="8" height="4" patternUnits="userSpaceOnUse" patternTransform="rotate(-40)"><path class="fine" d="M0 2h8"/></pattern>
<clipPath id="scene"><rect x="30" y="30" width="740" height="570"/></clipPath>
</defs>
