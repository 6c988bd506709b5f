.timeline { display: grid; grid-template-columns: auto 1fr; align-items: center; gap: .35rem .75rem; font-size: .85em }
.lane-title, .axis { color: var(--muted-foreground) }
.lane { position: relative; height: 1.9rem; border-radius: var(--radius); background: var(--secondary); overflow: hidden }
.axis { grid-column: 2; display: flex; justify-content: space-between }

.bar {
  position: absolute; inset-block: 0; min-width: 3px; text-indent: .5rem; line-height: 1.9rem; font-weight: 600;
  overflow: hidden; white-space: nowrap; text-overflow: ellipsis;
  border-radius: var(--radius); outline: 1px solid var(--background);
}
.bar.pallet { background: #d9b98a; color: #3d2a0c }
.bar.container { background: #0f766e; color: white }
.bar.ship { background: var(--primary); color: var(--primary-foreground) }
.bar.delay { background: var(--sun); color: #3d2a0c }
