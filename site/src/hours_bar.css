/* Places are measured from the left, so the graphic keeps its direction in any language. */
figure { isolation: isolate; direction: ltr; break-inside: avoid; print-color-adjust: exact }

.labels { margin: 0; padding: 0; list-style: none }
.labels li { height: 1.75rem; margin: 0 }
.above, .under { position: relative }
.above { padding-bottom: 1.75rem }
.pole { position: absolute; border-left: 1px solid var(--team) }
.above .pole { bottom: 0 }
.below .pole { top: 0; opacity: .45 }

/* A label's number sits on its pole. */
.label { position: relative; z-index: 1; display: flex; align-items: center; gap: .5rem; height: 100%; white-space: nowrap; cursor: default }
.above .label { translate: -.75rem }
.below .label { flex-direction: row-reverse }
.below .label :global(.ticket) { margin-right: -.75rem; border: 1.5px solid var(--team); background: var(--background); color: var(--team) }
.title { overflow: hidden; text-overflow: ellipsis }
.above .title { font-weight: 600 }
.note { padding-top: 1px; color: var(--muted-foreground); font-size: .8125rem; font-variant-numeric: tabular-nums }
.below .note { order: 1 }

.bar { position: relative; height: 3.75rem }
.block, .spare {
  position: absolute; top: 0; bottom: 0; container-type: inline-size;
  display: grid; place-content: center; overflow: hidden; font-weight: 700; white-space: nowrap; cursor: default;
}
.block { background: var(--team); color: var(--background); box-shadow: inset -2px 0 var(--background) }
.block.lost {
  top: .5rem; color: var(--foreground); font-weight: 400;
  background: color-mix(in srgb, var(--team) 22%, var(--background));
}
.spare {
  color: var(--muted-foreground); font-weight: 400;
  background: repeating-linear-gradient(135deg, var(--accent) 0 3px, transparent 3px 7px);
}
@container (width < 2rem) { .block span, .spare span { display: none } }
.limit {
  position: absolute; top: -1.5rem; bottom: -.5rem; margin: 0 0 0 -2px; padding-left: .5rem;
  border-left: 3px solid var(--foreground); font-size: .8125rem; white-space: nowrap; pointer-events: none;
}
.limit strong { font: 700 1.125rem/1.2 var(--font-heading) }

.threads { position: relative; height: 6rem }
.threads.none { height: 1rem }
.thread {
  position: absolute; top: 0; border: 2px solid var(--team); border-top: 0;
  border-radius: 0 0 50% 50% / 0 0 100% 100%;
}
.thread.lost { border-style: none dashed dashed; border-color: color-mix(in srgb, var(--team) 60%, transparent) }
.thread:not(.lost) { z-index: 1 }
.thread::after {
  content: ""; position: absolute; top: -1px; right: -5.5px; width: 10px; height: 9px;
  background: var(--team); clip-path: polygon(50% 0, 100% 100%, 0 100%);
}
.thread.leftward::after { right: auto; left: -5.5px }

.labels li, .block, .thread { transition: opacity .15s }
.pointing :is(.labels li, .block, .thread):not(.lit) { opacity: .25 }

figcaption { display: flex; flex-wrap: wrap; justify-content: space-between; gap: .25rem 2rem; margin-top: 1rem; color: var(--muted-foreground); font-size: .8125rem }
figcaption p { margin: 0 }
figcaption p:first-child { display: flex; flex-wrap: wrap; gap: 0 .75rem }

@media (width < 44rem) {
  .label { font-size: .8125rem }
  .note { display: none }
  .bar { height: 2.75rem }
  .threads { height: 3.5rem }
}
