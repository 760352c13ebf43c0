/* On a phone the totals share one row, so that they don't push the calls down. */
@media (max-width: 40rem) {
  .stats { grid-template-columns: repeat(3, minmax(0, 1fr)); column-gap: .75rem }
  .stats > div { display: grid; align-content: space-between }
  .stats dt { font-size: .8rem; line-height: 1.25 }
  .stats dd { font-size: 1.5rem }
}
