ol { margin: 0; padding: 0; list-style: none }
li { margin: 0; padding-block: .75rem; break-inside: avoid }
li + li { border-top: 1px solid var(--border) }
.told { flex: 1; min-width: 0 }
.told .row { --gap: 0 1rem }
.figures { font-size: .8125rem; font-variant-numeric: tabular-nums }
.sentence { margin: .25rem 0 0 }
.aboard .sentence { color: var(--muted-foreground); font-size: .8125rem }
.behind .sentence { font: 1.0625rem/1.35 var(--font-heading) }

.backing { display: flex; margin-block: .3rem }
.backing span { height: .6rem; background: var(--team); box-shadow: inset -1px 0 var(--background); print-color-adjust: exact }
.backing .missing { min-width: 3px; border: 1px dashed var(--muted-foreground); background: none; box-shadow: none }
.told .backers { display: flex; flex-wrap: wrap; gap: 0 .75rem }
