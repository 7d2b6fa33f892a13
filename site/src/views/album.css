ul { display: grid; grid-template-columns: repeat(auto-fill, minmax(240px, 1fr)); gap: 18px; margin: 0; padding: 0; list-style: none }
li { display: grid; grid-template-rows: 1fr; gap: 6px; margin: 0 }
li button { justify-self: center }
.gap { display: grid; place-content: center; gap: 2px; min-height: 130px; border: 2px dashed var(--rule); border-radius: 5px; color: var(--faint-ink); font-size: 13px; text-align: center }
.gap b { font: 700 19px var(--font-heading) }

.set-aside { outline: none }
.set-aside h3 { margin: 18px 0 8px; font: 700 19px var(--font-heading) }
.set-aside p { margin: 0; padding: 6px 0; border-top: 1px solid var(--rule) }
.discard { margin-left: 14px; color: var(--red-ink) }
