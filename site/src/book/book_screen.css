.changes { display: flex; justify-content: end }
.changes button { margin-inline: 0 }
