.welcome {
  display: grid; grid-template-columns: repeat(auto-fit, minmax(min(20rem, 100%), 1fr));
  align-content: center; align-items: center; gap: 3rem;
  max-width: 62rem; min-height: 100dvh; margin-inline: auto; padding: 2rem 1.25rem;
}
h1 { font-size: clamp(2.25rem, 5vw, 3.5rem); line-height: 1.05 }
p { color: var(--muted-foreground); font-size: 1.125rem }
.emblem { width: 3rem; height: 3rem; color: var(--primary-text) }
