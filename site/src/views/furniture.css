.brass { fill: none; stroke: #9c8250; stroke-width: 5; stroke-linecap: round }
.rivets { stroke-dasharray: 0 1 }
.glass { fill: #b9d3de38 }
.gleam { stroke: #ffffff55; stroke-width: 4; stroke-linecap: round }
.glow { fill: #ffe2a03a; filter: blur(12px) }
.shade { fill: #d9c595; stroke: #9c8250; stroke-width: 1.5 }
.silk { fill: #41597a }
.sky { fill: #121d33 }
.snow { fill: #c9d6e2 }
.wood { fill: #5d3c26; stroke: #80573a }
.frame { fill: none; stroke: #6d482e; stroke-width: 7 }
