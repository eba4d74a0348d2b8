.proposal { max-width: 52rem }
.proposal ol { margin: 0; padding: 0; list-style: none }
li {
  display: grid; grid-template-columns: 1fr auto auto 7rem; align-items: center; gap: .5rem 1.25rem;
  margin: 0; padding-block: .5rem; border-top: 1px solid var(--border);
}

@media (width < 44rem) {
  li { grid-template-columns: auto 1fr 7rem }
  li .change { grid-column: 1 / -1 }
}
