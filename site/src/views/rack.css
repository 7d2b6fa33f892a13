/* In one column, THE LAYOUT in style.css makes this a row. */
.rack { display: flex; flex-direction: column; gap: 16px; padding: 6px 10px }

/* The edge is striped like an airmail envelope's. */
.postcard {
  position: relative;
  padding: 6px 6px 8px;
  border: 5px solid transparent;
  border-radius: 3px;
  background: linear-gradient(#fffefa, #fffefa) padding-box, repeating-linear-gradient(135deg, #cf5548 0 10px, #fffefa 10px 18px, #3f74a8 18px 28px, #fffefa 28px 36px) border-box;
  box-shadow: 0 2px 9px #4a3a1640;
  color: var(--ink);
  rotate: -0.8deg;
}
.postcard:nth-last-child(even) { rotate: 0.9deg }
h3 { margin: 9px 76px 3px 5px; font: 700 19px/1.15 var(--font-heading); color: var(--red-ink) }
.message { margin: 0 5px; font: italic 16px/1.3 var(--font-heading) }

.postmark { position: relative; float: right; display: grid; place-content: center; width: 72px; height: 72px; margin: -42px 2px 0 0; border: 3px double var(--ink); border-radius: 50%; background: #fffefa; font-size: 10px; line-height: 1.25; text-align: center; rotate: 9deg }
.postmark b { font: 700 14.5px/1.1 var(--font-heading) }

@media (prefers-reduced-motion: no-preference) {
  .rack .postcard { animation: arrive 0.45s ease-out }
}
@keyframes arrive { from { opacity: 0; translate: 0 -40px; scale: 1.06 } }
