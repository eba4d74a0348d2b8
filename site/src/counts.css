.recount, .differences { overflow-wrap: anywhere }
.recount h2 { margin: 0 }
.reason { margin: .5rem 0 0; font: 1.0625rem/1.35 var(--font-heading); white-space: pre-line }
.differences ul { margin: 0; padding-inline-start: 1.25rem }
.moves { margin: .5rem 0 0; font-weight: 600 }
.counts { --gap: .25rem 1.25rem }
