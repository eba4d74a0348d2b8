.offers { overflow-wrap: anywhere }
.offers button { flex: none }
