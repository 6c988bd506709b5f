@import "stet/look";

/* The blue of the Philippine flag, on grays as warm as cardboard. */
@palette { color: #17469e; gray: warm }
:root { --sun: #f5b301 }

.account-link { display: flex; align-items: center; gap: .5rem; color: inherit; text-decoration: none }
.short-form { max-width: 28rem }
.field-pair { display: grid; gap: 1rem; grid-template-columns: repeat(auto-fit, minmax(min(12rem, 100%), 1fr)) }
.two-lines { display: inline-grid; line-height: 1.3 }
.with-icon { display: flex; align-items: center; gap: .5rem }
.inline-field { display: flex; align-items: center; gap: .5rem; white-space: nowrap }
.facts { display: flex; flex-wrap: wrap; gap: 1rem 3rem }
.facts dt { color: var(--muted-foreground); font-size: .85em }
.facts dd { margin: 0 }
.field { display: grid; gap: .375rem; align-content: start }
.wide-dialog { width: min(48rem, 100%); max-width: calc(100vw - 2rem) }
.stay-fields { display: flex; flex-flow: row wrap; align-items: end; gap: .5rem }
.stay-fields > .field { flex: 1 1 13rem }
.stay-fields > .field:first-child { flex-basis: 8rem }
.bulletin { max-width: 48rem }
.notice-form { max-width: none }
.tiles { display: grid; gap: 1rem; grid-template-columns: repeat(auto-fill, minmax(min(26rem, 100%), 1fr)) }
.tile { color: inherit; text-decoration: none; align-content: space-between }
.tile:hover { border-color: var(--primary) }
.contents { max-height: 24rem }
.capitalized { text-transform: capitalize }
.code { font-weight: 600; font-variant-numeric: tabular-nums; white-space: nowrap }

.sign-in { width: 100%; max-width: 24rem; margin-inline: auto }
.signed-out { visibility: hidden }
.sign-in-again { width: 26rem; border: 0; background: none; box-shadow: none }
.sign-in-again[open] { display: grid; gap: 1rem }
.sign-in-again > .row { order: -1 }
.sign-in-again::backdrop { background: var(--background) }
fieldset[name=code] { display: contents }
