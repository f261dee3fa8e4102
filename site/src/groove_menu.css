.name { overflow: hidden; text-overflow: ellipsis }
.own span { max-width: min(24rem, 100vw - 5rem); overflow-wrap: anywhere; white-space: normal }
h2, p { margin: 0 }
