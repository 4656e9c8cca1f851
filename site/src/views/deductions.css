p { margin: 0 0 0.6rem }
.remark { margin-top: 0.5rem; font-size: 0.85rem; overflow-wrap: anywhere }
.total { font-weight: 600 }

/* A sum is read down its columns, so on a phone they close up, and don't become cards. */
@media (max-width: 30rem) {
  .sum :global(table) { min-width: 0 !important }
  .sum :global(:is(th, td)) { padding-inline: 0 !important; font-size: 0.85rem }
}
