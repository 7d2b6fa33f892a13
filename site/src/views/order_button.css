.order { display: grid; justify-content: stretch; align-content: start; gap: 0; height: auto; padding: 4px 9px; border: 1px solid var(--rule); background: #fffdf7; text-align: left; white-space: normal; line-height: 1.25 }
.order:hover { border-color: var(--ink) }
.order small { font-size: 12.5px; font-weight: 400; color: var(--faint-ink) }
.winning { border-color: #7fae5a; background: #dcedc8 }
.winning small { color: #1c5c33; font-weight: 600 }
.refused { border-style: dashed; background: none; box-shadow: none; color: var(--faint-ink); cursor: not-allowed }
.refused small { color: #a52d22 }
