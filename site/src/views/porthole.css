/* --chart-table-shape in style.css is worked out from this width. */
.porthole { position: relative; flex: none; width: 32%; min-width: 230px; align-self: stretch; background: #5a6bb3 }
.gauge { position: absolute; right: 6px; display: flex; align-items: center; gap: 3px; margin: 0; padding: 2px 8px 2px 4px; border-radius: 20px; font-size: 12px; font-weight: 600; line-height: 1.3; color: var(--ink); background: #ffffffd9; font-variant-numeric: tabular-nums }
.wind { top: 4% }
.surface { top: 54% }
.deep { top: 81% }
.needle { display: flex; color: var(--tint); font-size: 15px }
.strongest { color: white; background: color-mix(in srgb, var(--tint) 88%, black) }
.strongest .needle { color: white }

@media (max-width: 600px) { .porthole { width: 100% } }
