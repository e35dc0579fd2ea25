.creature { fill: currentColor; stroke-linecap: round; stroke-linejoin: round; overflow: visible }

[data-kind="fish"] { color: #ff9442 }
[data-kind="seahorse"] { color: #ffd25e }
[data-kind="jelly"] { color: #c9b2ff }
[data-kind="octopus"] { color: #ff8fab }
[data-kind="crab"] { color: #ff7a66 }
[data-kind="star"] { color: #ffb37a }
[data-kind="snail"] { color: #9fdc9a }
[data-kind="coral"] { color: #f79ae0 }

.shade { fill: color-mix(in oklab, currentColor 80%, #402) }
.eye { fill: #10222e }
.limb, .thread, .stripe, .dots { fill: none; stroke: currentColor }
.limb { stroke-width: 4.2 }
.thread { stroke-width: 2.2 }
.plump { stroke: currentColor; stroke-width: 4 }
.stripe { stroke: #fffd; stroke-width: 2.4 }
.dots { stroke: #fffd; stroke-width: 2; stroke-dasharray: 0 4.4 }
