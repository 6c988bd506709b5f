.welcome { display: grid; min-height: 100dvh; max-width: none; padding: 0; align-content: start }
.pitch { display: grid; align-content: space-between; gap: 1.5rem; padding-top: 2rem; background: var(--sea); color: white }
.pitch > :global(:not(svg)) { margin-inline: clamp(1.25rem, 4vw, 4rem) }
.pitch hgroup { display: grid; gap: 1rem; max-width: 32rem }
.pitch h1 { font-size: clamp(1.6rem, 3.4vw, 2.8rem); line-height: 1.12 }
.pitch p { font-size: 1.1em; color: #d5e0f7 }
.pitch > svg { display: block; width: 100%; height: auto }
.door { display: grid; place-items: center; padding: 1.5rem 1rem }

@media (min-width: 52rem) {
  .welcome { grid-template-columns: 6fr 5fr; align-content: stretch }
}
