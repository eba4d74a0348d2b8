.rosters { display: grid; grid-template-columns: repeat(auto-fill, minmax(min(16rem, 100%), 1fr)); gap: 1rem; align-items: start }
.roster { border-top: 3px solid var(--team); overflow-wrap: anywhere }
.roster, .roster form { gap: .5rem }
