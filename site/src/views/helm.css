/* If its height changes, so must --helm-height and the 335px in style.css. */
.helm { display: grid; gap: 7px; padding: 9px 12px 12px; border-top: 1px solid var(--rule); background: #f3ead0 }
.forecast { margin: 0; font: italic 16px/1.2 var(--font-heading); text-align: center }
.buttons { display: flex; gap: 6px }
button { height: 40px }
.lead { flex: 1; border-color: #c99a0a; background: var(--duck); color: var(--ink); font-size: 15px; font-weight: 700 }
.lead:hover { background: #ffdd66 }
.icon { width: 40px }
