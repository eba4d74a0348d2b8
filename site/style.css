@import "stet/look";

@palette { color: #1f5fa8; gray: cool }

/* Serif headlines make the result read like the front page after an election. */
:root { --font-heading: "Iowan Old Style", Charter, Georgia, "Liberation Serif", serif; --radius: 6px }
h1 { font-size: clamp(1.75rem, 3.5vw, 2.5rem); line-height: 1.12 }
h2 { font-size: 1.375rem }

.short { max-width: 28rem }
.own-name { max-width: 12rem; overflow: hidden; text-overflow: ellipsis; white-space: nowrap }

.sign-in { width: 100%; max-width: 24rem; margin-inline: auto }
.signed-out { visibility: hidden }
.sign-in-again { width: 26rem; border: 0; background: none; box-shadow: none }
.sign-in-again[open] { display: grid; gap: 1rem }
.sign-in-again > .row { order: -1 }
.sign-in-again::backdrop { background: var(--background) }
fieldset[name=code] { display: contents }
