.cable { fill: none; stroke-width: 2.5; stroke-linecap: round; transition: opacity 0.15s; }
:global(svg:has(.traced)) g:not(.traced) .cable { opacity: 0.45; }
