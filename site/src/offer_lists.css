.received { width: 100%; max-width: 32rem; margin-inline: auto }
.offers { overflow-wrap: anywhere }
.offers button { flex: none }
