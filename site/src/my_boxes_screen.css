.sender-layout { display: grid; gap: 1.5rem; align-items: start }
.box-cards { display: grid; gap: 1rem }

@media (min-width: 56rem) {
  .sender-layout { grid-template-columns: 2fr 3fr }
}

/* On a phone, unread news comes before the boxes. */
@media (max-width: 55.99rem) {
  .notice-list:has(:global(.status)) { order: -1 }
}

.box-card { color: inherit; text-decoration: none }
.box-card:hover { border-color: var(--primary) }
.box-card > .row { align-items: start; justify-content: space-between }

.stages { display: grid; grid-template-columns: repeat(3, 1fr); gap: .25rem; margin: 0; padding: 0; list-style: none }
.stages li { display: grid; align-content: start; gap: .1rem; margin: 0; padding-top: .6rem; border-top: 4px solid var(--border); color: var(--muted-foreground); overflow-wrap: anywhere }
.stages li > span { font-size: .85em }
.stages li.reached { border-top-color: var(--primary); color: var(--primary-text) }
.stages li.reached > span { color: var(--foreground); font-weight: 600 }
