.verdict { display: grid; gap: 0.75rem; --tone: var(--warning-mark) }
.verdict.balanced { --tone: var(--train) }

header { display: flex; flex-wrap: wrap; align-items: start; gap: 0.75rem }
hgroup { flex: 1 1 17rem; overflow-wrap: anywhere }
h2 { font-size: 1.6rem; line-height: 1.2; outline: none }
.mark { width: 1.8rem; height: 1.8rem; color: var(--tone) }

.way-out { padding-inline-start: 0.7rem; border-inline-start: 2px solid var(--destructive) }
