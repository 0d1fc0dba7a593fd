.changes { display: flex; justify-content: end }
.changes button { margin-inline: 0 }

.opener { display: inline-flex; align-items: center; gap: 0.2rem }

/* A round may have 400 entries. */
.round-entries { max-height: 24rem; overflow-y: auto; font-weight: normal; white-space: normal }
.round-entries ol { margin: 0.25rem 0 0; padding-inline-start: 2.5rem; line-height: 1.7 }
