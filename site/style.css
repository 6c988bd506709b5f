@import "stet/look";

/* The blue and the sun of the Philippine flag, on grays as warm as cardboard. */
@palette { color: #17469e; gray: warm }
:root { --sea: #10306e; --sun: #f5b301; --font-size: 15px }

/* The frame */
.shell > header, .shell > header > nav { background: var(--sea); color: white }
.shell > header { --accent: #ffffff26; --secondary: #ffffff1a; --muted-foreground: #c5d3f0; --primary-text: var(--sun) }
.shell > header [aria-current] > svg { color: var(--sun) }
.brand { display: flex; align-items: center; gap: .5rem; color: inherit; font-weight: 700; text-decoration: none }
.brand > svg { box-sizing: border-box; width: 1.75rem; height: 1.75rem; padding: .25rem; border-radius: var(--radius); background: var(--sun); color: var(--sea) }
.account-link { display: flex; align-items: center; gap: .5rem; color: inherit; text-decoration: none }
.account-link > .light { display: flex; border-radius: 50% }
main section { border-top: 1px solid var(--border) }

/* Text */
.code { font-weight: 600; font-variant-numeric: tabular-nums; white-space: nowrap }
.place a { font-weight: 400 }
.capitalized { text-transform: capitalize }
.two-lines { display: inline-grid; line-height: 1.3 }
.with-icon { display: flex; align-items: center; gap: .5rem; overflow-wrap: anywhere }

/* Forms */
.field { display: grid; gap: .125rem; align-content: start }
.field-pair { display: grid; gap: 1rem; grid-template-columns: repeat(auto-fit, minmax(min(12rem, 100%), 1fr)) }
.inline-field { display: flex; align-items: center; gap: .5rem; white-space: nowrap }
.short-form { max-width: 28rem }
.notice-form { max-width: none }
.wide-dialog { width: 50rem; max-width: calc(100vw - 2rem) }
.stay-fields { display: flex; flex-flow: row wrap; align-items: end; gap: .5rem }
.stay-fields > .field { flex: 1 1 14rem }
.stay-fields > .field:first-child { flex-basis: 8rem }
.suggestions { display: flex; flex-wrap: wrap; gap: .375rem; max-height: 8rem; overflow: auto; padding: 2px }
.suggestions > [aria-pressed=true] { background: var(--primary); color: var(--primary-foreground) }
/* A chosen code takes every click on its chip, but for the cross. */
.chip, .chip-remove { position: relative }
.chip-code::after { content: ""; position: absolute; inset: 0 }
.effects > p { max-width: none }
.effects:empty { display: none }

/* Cargo */
.facts { display: flex; flex-wrap: wrap; gap: 1rem 3rem }
.facts dt { color: var(--muted-foreground); font-size: .85em }
.facts dd { margin: 0 }
.arrival { margin-bottom: 0; font-weight: 600 }
.arrival + .mail-mark { margin-top: .5rem }
.arrival > svg { flex: none }
.contents { max-height: 24rem; padding: .5rem; border: 1px solid var(--border); border-radius: var(--radius); background: var(--card) }
.legs > li { align-items: center }
.log p { font-size: .9em }

/* Notices */
article.card { gap: .9rem }
article.card > * { margin-block: 0 }
.bulletin { max-width: 48rem }
.tiles { display: grid; gap: 1rem; grid-template-columns: repeat(auto-fill, minmax(min(26rem, 100%), 1fr)) }
.tile { color: inherit; text-decoration: none; align-content: space-between }
.tile:hover { border-color: var(--primary) }
.mail-counts { display: flex; flex-wrap: wrap; gap: .375rem }
td .mail-counts { margin-block: .25rem }

/* Signing in */
.sign-in { width: 100%; max-width: 24rem; margin-inline: auto }
.signed-out { visibility: hidden }
.sign-in-again { width: 26rem; border: 0; background: none; box-shadow: none }
.sign-in-again[open] { display: grid; gap: 1rem }
.sign-in-again > .row { order: -1 }
.sign-in-again::backdrop { background: var(--background) }
fieldset[name=code] { display: contents }
