.instruments { display: flex; border-top: 1px solid var(--rule) }
.logline { flex: 1; min-width: 0; display: flex; flex-direction: column; gap: 3px; padding: 6px 16px 5px 12px }
header { display: flex; flex-wrap: wrap; align-items: center; gap: 6px 8px }
.today { flex: none; min-width: 11.5em; margin: 0; font-size: 12.5px; line-height: 1.15; color: var(--faint-ink); white-space: nowrap; font-variant-numeric: tabular-nums }
.today b { display: block; font: 700 20px/1.1 var(--font-heading); color: var(--ink) }
.changes { flex: 1; margin: 0; font-size: 12.5px; font-weight: 700; line-height: 1.15; color: var(--red-ink) }

/* In a narrow strip the changes have a line of their own, which is kept so that the timeline stays still.
   The height is the one at which the page takes one column: see THE LAYOUT in style.css. */
@media (601px <= width <= 1180px), (width > 1180px) and (height < 520px) {
  .today { flex: 1; min-width: auto }
  .changes { flex-basis: 100%; order: 1; min-height: 1.15em }
}
@media (max-width: 600px) {
  .instruments { flex-direction: column-reverse }
  .changes { flex-basis: calc(100% - 14em) }
}
