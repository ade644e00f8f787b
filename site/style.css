@import "stet/look";

@palette { color: #0f6b78; gray: warm }

:root {
  --font-heading: "Iowan Old Style", "Palatino Linotype", Palatino, Georgia, serif;
  --font-size: 14px;
  --paper: light-dark(#fffdf7, #211e1b);
}

body { background: light-dark(#f3eee3, #161412) }

.app { max-width: 1800px; margin: auto; padding: 0 20px 20px }

.top-bar {
  display: flex;
  flex-wrap: wrap;
  align-items: center;
  justify-content: space-between;
  gap: 8px 24px;
  padding: 14px 0 12px;
}

.top-bar h1 { font-size: 1.5rem; margin: 0 }

.sheet {
  background: var(--paper);
  border: 1px solid var(--border);
  border-radius: 12px;
}

#section { display: block; width: 100%; margin: auto; user-select: none }
