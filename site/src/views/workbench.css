.workbench { display: grid; gap: 8px; outline: none }
.workbench :global(.emblem) { width: 32px; flex: none }
.bare { margin: 4px 8px; color: var(--faint-ink); text-align: center }

.part { display: grid; gap: 3px; padding: 7px 10px 9px; border: 1px solid var(--rule); border-radius: 9px; background: #fffdf7 }
.part header { display: flex; align-items: center; gap: 9px }
.part header div { flex: 1 }
h3 { margin: 0; font-size: 16px; line-height: 1.15 }
.schedule { margin: 0; font-size: 12.5px; line-height: 1.3; color: var(--faint-ink) }
.caution { margin: 2px 0 0; font-size: 12.5px; color: var(--red-ink) }

.tie { display: grid; grid-template-columns: 72px 1fr 42px 52px; align-items: center; gap: 6px; min-height: 28px }
.tie label { display: flex; align-items: center; gap: 6px; font-size: 13px }
.tie label span { text-transform: capitalize }
.tie [type=checkbox] { margin: 0 }
.tie small { font-size: 12px; color: var(--faint-ink); white-space: nowrap }
.tie .untied { grid-column: 2 / -1 }
.cover { display: flex; align-items: center; gap: 8px; font-size: 13px }
.cover select { width: auto; height: 28px; min-height: 0; padding-block: 0; font-size: 13px }

.chandlery { display: grid; grid-template-columns: repeat(4, minmax(0, 1fr)); gap: 4px }
.chandlery button { display: grid; grid-template-columns: auto auto; justify-content: center; align-content: start; gap: 0 2px; height: auto; padding: 5px 1px; font-size: 13px; border: 1px dashed #b9a570; background: none; box-shadow: none }
.chandlery button:hover:enabled { background: #fffdf7 }
.chandlery :global(.emblem) { width: 20px; justify-self: end }
.chandlery b { justify-self: start }
.chandlery small { grid-column: 1 / -1; font-size: 11.5px; font-weight: 400; padding: 0 4px; line-height: 1.15; white-space: normal; color: var(--faint-ink) }
@media (max-width: 380px) { .chandlery { grid-template-columns: 1fr 1fr } }
