p { margin: 0 0 0.6rem }
.remark { margin-top: 0.5rem; font-size: 0.85rem; overflow-wrap: anywhere }
.sum :global(tbody tr:last-child) { font-weight: 600 }
