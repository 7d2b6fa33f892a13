nav { display: flex; align-items: center; gap: 7px; margin-left: auto }
.caption { margin-right: 2px; color: #b9cbd6 }
nav button { display: grid; place-items: center; width: auto; min-width: 30px; height: 30px; padding: 0 9px; border: 1.5px solid #7f9aa9; border-radius: 16px; color: var(--paper); font: 700 15px var(--font-heading); white-space: nowrap }
nav button:hover { background: #ffffff22 }
nav .done, nav .done:hover { border-color: var(--duck); background: var(--duck); color: var(--ink) }
nav [aria-current=true] { box-shadow: 0 0 0 2px var(--night), 0 0 0 4px var(--paper) }

.brief { padding: 11px 16px 10px; border-bottom: 1px solid var(--rule); background: #f3ead0 }
header { display: flex; align-items: center; justify-content: space-between; gap: 8px }
h2 { margin: 0; font: 700 22px/1.2 var(--font-heading) }
.start { margin: 0; font: italic 15px/1.3 var(--font-heading); color: var(--faint-ink) }
.stamp { padding: 1px 8px; border: 2px solid; border-radius: 5px; color: #23703f; font-size: 12px; letter-spacing: 0.06em; text-transform: uppercase; white-space: nowrap; rotate: -5deg }
.stamp.missed { color: var(--red-ink) }

ul { display: flex; flex-wrap: wrap; gap: 2px 14px; margin: 6px 0 0; padding: 0; list-style: none }
li { display: flex; align-items: center; gap: 5px; margin: 0; font-size: 13px; font-weight: 600 }
li span { display: flex; font-size: 16px; color: var(--red-ink) }
.met, .met span { color: #23703f }

.start-picker { display: grid; grid-template-columns: 1fr 1fr; gap: 8px; margin-top: 4px }
.start-picker label { gap: 2px; font-size: 12px }

/* The hint and the praise share one space, or the sliders below would jump in the middle of a drag. */
.advice { display: grid; margin: 0 0 10px; font-size: 13.5px; line-height: 1.4 }
.advice p { grid-area: 1 / 1; margin: 0; padding: 0 4px }
.advice button { font-size: inherit }
.advice .praise { display: grid; place-items: center; border-radius: 9px; background: #dcedc8; color: #1c5c33; font-weight: 600; text-align: center }
.solved .hint, :not(.solved) > .praise { visibility: hidden }

/* The height is the one at which the page takes one column: see THE LAYOUT in style.css. */
@media (max-width: 1180px), (height < 520px) { .caption { display: none } }
