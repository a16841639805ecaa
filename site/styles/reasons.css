.reasons, .reasons article { display: grid; grid-template-columns: minmax(0, 1fr); gap: 0.45rem }
.reasons { gap: 1.2rem }
.reasons h3 { color: var(--primary-text); font-size: 0.9375rem }

.ledger { max-height: 24rem; margin: 0; padding: 0; overflow-y: auto; list-style: none; font-variant-numeric: tabular-nums }
.ledger li { display: grid; grid-template-columns: 1.2rem 1fr minmax(2.2rem, auto); gap: 0.5rem; margin: 0; padding: 0.3rem 0.5rem }
.ledger li + li { border-top: 1px solid var(--border) }
.ledger b { text-align: end }
.ledger .sign { font-weight: 700 }
.ledger .term { display: flex; flex-wrap: wrap; align-items: baseline; justify-content: space-between; column-gap: 1rem }
.ledger small { color: var(--muted-foreground) }

.subtotals-used { flex-basis: 100%; margin: 0; padding: 0; border: 0; color: var(--muted-foreground); font-size: 0.8125rem }
.subtotals-used summary { padding: 0; font-weight: inherit }

.ledger li.sum {
  position: sticky;
  bottom: 0;
  border-top: 1px solid var(--foreground);
  background: var(--secondary);
  font-weight: 600;
}
