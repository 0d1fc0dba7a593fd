.picture { width: 4.5rem; --bottle-height: 4.5rem }
.grapes { width: 100%; height: auto; color: var(--primary-text); stroke-width: 1 }
header hgroup { flex: 1 1 12rem }
