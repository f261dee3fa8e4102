.name { overflow: hidden; text-overflow: ellipsis }
:global(.groove-list) { max-width: min(26rem, 100vw - 1rem); overflow-wrap: anywhere }
h2, p { margin: 0 }
