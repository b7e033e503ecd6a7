.ledger { font-family: var(--mono) }
.ledger :global(:is(div, table, tr, td, th)) { --row-background: transparent; background: none }
.ledger :global(:is(td, th)) { height: auto; padding: 0.35rem 0.4rem; font-size: 0.8125rem }

.sum {
  display: flex;
  justify-content: space-between;
  align-items: end;
  margin: 0.75rem 0.4rem 0;
  font-size: 0.8125rem;
}

small { display: block }
