form { max-width: none }

.readers { max-width: 28rem; overflow-wrap: anywhere }

/* The balance stays in view, since every bid below changes it. */
.purse {
  position: sticky; top: 3.25rem; z-index: 1;
  display: flex; flex-wrap: wrap; align-items: center; gap: .5rem 1.5rem; padding: .75rem 1rem;
  box-shadow: 0 4px 14px #0001;
}
.balance { flex: 1 1 22rem; min-width: 0 }
.balance strong { font: 700 1.5rem var(--font-heading) }
.spent { display: flex; height: 1.25rem; margin-top: .25rem; overflow: hidden; border-radius: 4px; background: var(--accent) }
.spent span {
  overflow: hidden; background: var(--team); color: var(--background); box-shadow: inset -1px 0 var(--card);
  font-size: .6875rem; font-weight: 700; line-height: 1.25rem; text-align: center;
}
.saved { min-width: 9rem; margin: 0 }
.saved small { display: block }

.bids { padding: 0; list-style: none }
.bids li {
  display: grid; grid-template-columns: 1fr minmax(8rem, 18rem) 5.5rem; align-items: center; gap: .25rem 1.25rem;
  margin: 0; padding-block: .75rem; border-bottom: 1px solid var(--border);
}
.bids input { scroll-margin-top: 11rem }
.bids [type=range] { --primary: var(--team); --ring: var(--team); width: 100% }
.bids .unbacked [type=range]:not(:hover) { --primary: var(--input); --ring: var(--input); opacity: .55 }
.amount::placeholder { font-weight: 400 }
.amount { width: 100%; text-align: end; font-weight: 600 }
.waits-on { margin-top: .25rem; font-size: .8125rem }

@media (width < 44rem) {
  .saved { flex: 1 }
  .bids li { grid-template-columns: 1fr 5.5rem }
  .bids .change { grid-column: 1 / -1 }
}
