.envelopes {
  display: grid; grid-template-columns: repeat(auto-fill, minmax(10rem, 1fr)); gap: .75rem;
  padding: 0; list-style: none;
}
.envelopes li { display: flex; align-items: center; gap: .75rem; margin: 0; padding: .75rem 1rem; overflow-wrap: anywhere }
.envelopes li :global(svg) { flex: none; width: 1.5rem; height: 1.5rem; color: var(--muted-foreground) }
.envelopes .done { background: var(--success-soft) }
.envelopes .done :global(svg) { color: var(--success) }
.envelopes small { display: block }
