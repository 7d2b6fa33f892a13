.timeline { display: grid; grid-template-columns: 56px 1fr; grid-template-rows: 1fr auto; flex: 1; min-height: 85px }
.names, .bars { display: flex; flex-direction: column; gap: 1px }
.names { padding-top: 20px; font-size: 11.5px; line-height: 1 }
.names span { display: flex; align-items: center }
.names span, .bar { flex: 1; min-height: 12px; max-height: 22px }
.bars { position: relative; min-width: 0; border-radius: 4px; background: #22384a0b }
.bars:has(:focus-visible) .cursor::before { outline: 2px solid var(--ring); outline-offset: 1px }

.seasons, .bar { display: flex }
.seasons span, .bar span { flex-basis: 0; min-width: 0; overflow: hidden }
.seasons { height: 18px; margin-bottom: 1px; border-radius: 4px; overflow: hidden; font-size: 11.5px; line-height: 18px; text-align: center }
.seasons span { container-type: inline-size }
.seasons b { font-weight: inherit }
@container (width < 4.3em) { :is(.summer, .autumn) .ending { display: none } }
@container (width < 3.4em) { .ending { display: none } }
@container (width < 2.3em) { .seasons b { display: none } }
.spring { background: #cfe5b4 }
.summer { background: #fbe391 }
.autumn { background: #f2c49b }
.winter { background: #d3e0ee }

.sail { --cloth: var(--wind) }
.anchor { --cloth: var(--surface) }
.cap { --cloth: #d14d8b }
.weight, .key { --cloth: #56606e }
.open { background: var(--cloth); border-radius: 3px }
.sheltered { background: linear-gradient(white, white) center / 100% 2px no-repeat var(--cloth) }
.soaking { background: repeating-linear-gradient(120deg, var(--cloth) 0 2px, transparent 2px 5px); opacity: 0.75 }
.dry { background: linear-gradient(var(--cloth), var(--cloth)) center / 100% 2px no-repeat; opacity: 0.6 }

.cursor { position: absolute; inset-block: 0; width: 2px; margin-left: -1px; background: var(--ink) }
.cursor::before { content: ""; position: absolute; top: 0; left: -8px; width: 18px; height: 18px; box-sizing: border-box; border: 2px solid var(--ink); border-radius: 50%; background: var(--duck) }

.kink { position: absolute; top: 19px; bottom: 0; margin-left: -1px; border-left: 2px dashed var(--red-ink) }

/* The bars take the pointer, as far as half a knob past each end. A slider's own scale is always even,
   so the unseen one is only for keys and screen readers. */
.bars { cursor: ew-resize; touch-action: pan-y; user-select: none }
.bars::before { content: ""; position: absolute; inset: 0 -9px }
input { position: absolute; inset: 0; width: 100%; max-width: none; height: 100%; margin: 0; opacity: 0; pointer-events: none }

.ruler { grid-column: 2; display: flex; padding-top: 1px; font-size: 11px; line-height: 12px; font-variant-numeric: tabular-nums }
.ruler b { font-weight: 600 }
.ruler b:first-child { box-sizing: border-box; padding-right: 5px }
.ruler i { flex: 1; width: 0; min-width: 5px; overflow: hidden; white-space: nowrap; text-align: center; color: var(--red-ink) }

.key { display: flex; flex-wrap: wrap; align-items: center; gap: 0 5px; justify-content: end; margin: 0; font-size: 11.5px; line-height: 12px; color: var(--faint-ink) }
.key span { width: 18px; height: 9px; margin-left: 10px }
