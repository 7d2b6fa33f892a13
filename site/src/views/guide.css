p, ul, dl { margin: 0; line-height: 1.45 }
p + p { margin-top: 14px }
h3 { margin: 18px 0 7px; font: 700 19px var(--font-heading) }
dl { display: grid; grid-template-columns: repeat(auto-fit, minmax(170px, 1fr)); gap: 12px }
dl div { display: block; padding: 9px 11px; border-top: 3px solid var(--tint); border-radius: 5px; background: #fffdf7 }
dt { display: flex; align-items: center; gap: 8px; font-weight: 700; color: var(--ink) }
dt :global(.emblem) { width: 30px }
dd { margin: 4px 0 0; font-size: 13px }
ul { padding-left: 20px }
