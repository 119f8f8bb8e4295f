<style>
text { fill: #111; font-family: Helvetica, Arial, "Liberation Sans", sans-serif }
path { fill: none; stroke: #111; stroke-width: 1.5; stroke-linejoin: round }
.sheet { fill: #fff }
.title, .run-title { font-weight: bold }
.grid { stroke: #ddd; stroke-width: 1 }
.hem { stroke: #17538f; stroke-width: 2.6 }
.leg { stroke: #6b6b6b; stroke-width: 1.4 }
.embrace { fill: #f0b04f }
.dry { fill: #e6e6e6 }
rect.touched, .touched .bar { fill: #17538f }
rect.if-shut, .if-shut .bar { fill: #f0b04f }
</style>
