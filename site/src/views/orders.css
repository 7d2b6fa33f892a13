.orders { display: grid; align-content: start; grid-auto-rows: max-content; gap: 4px; margin-bottom: 8px; padding: 3px 8px 8px; border: 1px solid #c99a0a; border-radius: 9px; background: #fff3c9; outline: none }
header { display: flex; align-items: center }
h3 { flex: 1; margin: 0 2px; font-size: 16px; line-height: 1.15 }
.step { width: 40px; height: 30px; min-height: 0 }
.pointer { margin: -4px 2px 0; font-size: 13.5px; line-height: 1.3 }

.move { display: grid; grid-template-columns: 62px 1fr calc(50% - 2px); gap: 4px; margin: 0; padding-bottom: 7px; border-bottom: 1px solid #e3cd85; max-width: none }
.move h4 { grid-column: 1 / -1; margin: 0 2px; font-size: 14px; color: var(--red-ink) }
.move :global(.order) { width: auto; margin: 0; justify-self: stretch }
.move h4 + :global(.order) { grid-column: 1 / 3 }
.move input { width: 100%; min-width: 0; height: auto; margin: 0; padding-inline: 4px; text-align: center }
.move input + :global(.order) { grid-column: 2 / -1 }

/* The ties are always below the orders. For .over-timeline and the scroll margins, see THE LAYOUT in style.css. */
.over-ties { height: var(--height); overflow: hidden }
