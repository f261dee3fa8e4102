header { grid-column: 1 / -1; display: flex; flex-wrap: wrap; align-items: center; gap: 8px 16px }
h1 { display: flex; align-items: center; gap: 9px; margin: 0; font-size: 1.25rem; white-space: nowrap }
h1 img { width: 32px; height: 32px }
.group { display: flex; align-items: center; gap: 6px }
.play { min-width: 6rem }
.tools { margin-left: auto }
