@import "stet/look";

@palette { color: #1f5fa8; gray: cool }

/* Serif headlines make the result read like the front page after an election. */
:root { --font-heading: "Iowan Old Style", Charter, Georgia, "Liberation Serif", serif; --radius: 6px }
h1 { font-size: clamp(1.75rem, 3.5vw, 2.5rem); line-height: 1.12 }
h2 { font-family: var(--font-heading); font-size: 1.5rem }
hgroup { overflow-wrap: anywhere }

/* Each team has one of these, and whatever is inside takes its color from --team. */
.team-0 { --team: light-dark(#1f6fb8, #5aa7ea) }
.team-1 { --team: light-dark(#c4501b, #f08c58) }
.team-2 { --team: light-dark(#17806d, #4cc2a9) }
.team-3 { --team: light-dark(#8549b5, #bb8ce6) }
.team-4 { --team: light-dark(#9a6d00, #e0b23e) }
.team-5 { --team: light-dark(#bd3767, #f07ba4) }
.team-6 { --team: light-dark(#587a16, #a2c653) }
.team-7 { --team: light-dark(#4a4fb8, #9a9ef5) }
.no-team { --team: light-dark(#64707d, #9aa6b2) }
.team-label::before {
  content: ""; display: inline-block; width: .65em; height: .65em; margin-inline-end: .4em;
  border-radius: 50%; background: var(--team); print-color-adjust: exact;
}

/* A candidate's number, in the color of the team that wrote it. */
.ticket {
  display: inline-grid; place-items: center; flex: none; min-width: 1.5rem; height: 1.5rem;
  border-radius: 4px; background: var(--team); color: var(--background);
  font: 700 .8125rem/1 var(--font-sans); print-color-adjust: exact;
}
.change { display: flex; gap: .75rem; text-align: start; overflow-wrap: anywhere }
.change strong { font-weight: 600 }
.change small { display: block }
.needs { display: inline-flex; flex-wrap: wrap; gap: .25rem .75rem; font-size: .8125rem }
.needs .ticket { min-width: 1.15rem; height: 1.15rem; font-size: .6875rem }

.kicker { color: var(--primary-text); font-size: .75rem; font-weight: 700; letter-spacing: .08em; text-transform: uppercase }
.empty h1 { font-size: 1.75rem }
.prose { max-width: 44rem }
.pair { --column-width: 9rem; --gap: 1rem }
.short { max-width: 28rem }
.multi-select .field-error { flex-basis: 100%; padding-inline: .4rem }
.own-name { max-width: 12rem; overflow: hidden; text-overflow: ellipsis; white-space: nowrap }

/* The look would cut an address short, and people go by those to tell who is who. */
.list small { white-space: normal; overflow-wrap: anywhere }
dialog :is(h2, p) { overflow-wrap: anywhere }

.sign-in { width: 100%; max-width: 24rem; margin-inline: auto }
.signed-out { visibility: hidden }
.sign-in-again { width: 26rem; border: 0; background: none; box-shadow: none }
.sign-in-again[open] { display: grid; gap: 1rem }
.sign-in-again > .row { order: -1 }
.sign-in-again::backdrop { background: var(--background) }
fieldset[name=code] { display: contents }
