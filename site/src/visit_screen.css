.slip { display: grid; place-content: center; justify-items: center; text-align: center; overflow-wrap: anywhere }
.code { font: 700 1.875rem ui-monospace, monospace; letter-spacing: 0.06em }
.verdict { font-size: 2.5rem }
q { white-space: pre-line }
.qr { width: 14rem; background: white; fill: black; shape-rendering: crispEdges }
