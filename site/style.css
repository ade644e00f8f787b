@import "stet/look";

@palette { color: #0f6b78; gray: warm }

:root {
  --font-heading: "Iowan Old Style", "Palatino Linotype", Palatino, Georgia, serif;
  --font-size: 14px;
  --paper: light-dark(#fffdf7, #211e1b);
  --chosen: #1546d8;
}

html { background: light-dark(#f3eee3, #161412) }

.app { max-width: 1800px; margin: auto; padding: 0 20px 20px }

.top-bar {
  display: flex;
  flex-wrap: wrap;
  align-items: center;
  justify-content: space-between;
  gap: 8px 24px;
  padding: 14px 0 12px;
}

.top-bar h1 { font-size: 1.5rem; margin: 0 }

.sheet {
  background: var(--paper);
  border: 1px solid var(--border);
  border-radius: 12px;
}

#section { display: block; width: 100%; margin: auto; user-select: none }

#section .bed, #section .layer, #section .cut-mark { cursor: pointer }
#section .bed:hover, #section .layer:hover > rect { filter: brightness(1.08) }

#section .chosen, #section .proposed {
  stroke: var(--chosen);
  stroke-width: 3;
  stroke-linejoin: round;
  filter: drop-shadow(0 0 1.5px white);
  pointer-events: none;
}

#section .proposed { stroke-dasharray: 8 5 }

.toolbar { display: flex; flex-wrap: wrap; align-items: center; gap: 4px }

.decision { display: flex; gap: 6px }
.decision .pin[aria-pressed="true"], .standing-pinned { background: #0f5c68; color: white }
.decision .cut[aria-pressed="true"], .standing-cut { background: #b3261e; color: white }
