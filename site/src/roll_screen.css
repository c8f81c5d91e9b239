/* So that all eight columns fit on a laptop. */
.card :global(td.wrap) { min-width: 7rem }
.card :global(th), .card :global(th *) { white-space: normal; overflow-wrap: normal }
.card :global(th button) { height: auto; text-align: inherit; line-height: 1.25 }
