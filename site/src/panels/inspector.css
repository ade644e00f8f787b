.inspector {
  display: flex;
  flex-wrap: wrap;
  align-items: center;
  gap: 12px 24px;
  min-height: 108px;
  padding: 12px 16px;
  border-top: 1px solid var(--border);
}

.pickers { display: grid; grid-template-columns: fit-content(84px) 1fr; gap: 6px 8px; flex: 0 1 290px; min-width: 0 }
.pickers label { display: grid; grid-column: 1 / -1; grid-template-columns: subgrid; align-items: center; gap: 8px }
.pickers select { grid-column: 2; min-width: 0 }
.pickers :global(.ends-in-view) { min-width: 48px }

.advice, .comparison { flex: 1 1 300px; margin: 0 }
.advice { color: var(--muted-foreground) }

.comparison { display: grid; grid-template-columns: 1fr auto; align-items: center; gap: 6px 20px }
.comparison :global(.decision) { grid-area: 1 / 2 }

.verdict { display: flex; flex-wrap: wrap; align-items: center; gap: 2px 10px; margin: 0 }
.verdict strong { font-size: 1.15rem }
.joined { color: var(--guess) }

.scores, .obstacle { grid-column: 1 / -1; margin: 0 }
.scores { display: grid; grid-template-columns: repeat(4, 1fr); gap: 14px; font-size: 0.8rem }
.scores > div { display: block }
.scores dt { color: var(--muted-foreground) }
.scores dd { display: flex; align-items: center; gap: 6px; margin: 0 }

.bar { flex: 1; height: 5px; border-radius: 3px; background: var(--border) }
.bar span { display: block; height: 100%; border-radius: inherit; background: var(--primary) }

.obstacle { color: var(--destructive) }
