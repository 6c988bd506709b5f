.notice.ongoing { border-color: var(--sun) }
.notice.retracted h3 { text-decoration: line-through; color: var(--muted-foreground) }
.notice.retracted .message { color: var(--muted-foreground) }

.notice-heading { display: flex; flex-wrap: wrap; align-items: start; gap: .5rem .75rem }
.notice-heading hgroup { flex: 1 1 13rem; min-width: 0; overflow-wrap: anywhere }
.notice-heading hgroup p { margin: 0; font-size: .85em }
.cause { display: grid; place-items: center; width: 2.5rem; height: 2.5rem; border-radius: 50%; background: var(--muted) }
.cause.active { background: var(--sun); color: var(--sea) }

.message { white-space: pre-line; overflow-wrap: anywhere }
.posts { display: grid; gap: .6rem; margin: 0; padding: 0 0 0 .9rem; list-style: none; border-inline-start: 2px solid var(--border) }
