.blank-list td { height: auto; padding-block: 0.3rem }

/* At this width the list's rows become cards. Each gets two lines: its row and its status, and then
   its column and its bounds. */
@media screen and (max-width: 48rem) {
  .blank-list tbody tr:has([data-label]) {
    display: grid;
    grid-template: "row status status" "column smallest largest" / minmax(0, 1fr) auto auto;
    gap: 0.1rem 0;
    align-items: baseline;
    padding-block: 0.4rem;
  }
  .blank-list tr:has([data-label]) td { min-width: 0; margin: 0; padding: 0 }
  .blank-list tr:has([data-label]) td::before { content: none }
  .blank-list td[data-label="Row"] { grid-area: row }
  .blank-list td[data-label="Column"] { grid-area: column; color: var(--muted-foreground); font-size: 0.8125rem }
  .blank-list td[data-label="Status"] { grid-area: status; justify-self: end }
  .blank-list td[data-label="Smallest"] { grid-area: smallest; justify-self: end }
  .blank-list td[data-label="Smallest"]::after { content: "\a0to\a0" / "" }
  .blank-list td[data-label="Largest"] { grid-area: largest }
}
