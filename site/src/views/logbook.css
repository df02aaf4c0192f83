.logbook { margin-top: 12px; padding: 12px 16px }
.logbook h2 { margin-bottom: 6px }

/* The table keeps each cell on one line, but a result can be long. */
.logbook :global(td.outcome) { white-space: normal }
