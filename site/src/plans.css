.plans { padding-block: 0.7rem 0.3rem; container-type: inline-size }
/* The keyboard's place is scrolled into view with its terms. */
.choice > :global(button) { scroll-margin-block: 3rem }

h2:focus { outline: none }
h3 { margin: 0; font-size: 1.08rem; line-height: 1.2 }
ol { margin: 0; padding: 0; list-style: none }

/* Each plan has its choice beside it, or under it if there isn't room. */
header, li { display: grid; grid-template-columns: 1fr 1fr; align-items: center; gap: 0.3rem 1rem; margin: 0; padding-bottom: 0.4rem }
li { padding-top: 0.4rem; border-top: 1px solid var(--rule) }

.choice { display: grid; grid-template-columns: 6.4rem 1fr; align-items: center; gap: 0.7rem }
.choice > :global(button) { margin: 0; padding-inline: 0; font-size: 1rem }

.plans :is(li, .choice) p { margin: 0; font-size: 0.88rem; line-height: 1.3 }
.price, .stake { color: var(--faded) }
.obstacle { font-style: italic }
.warning { color: var(--rust); font-weight: 700 }
.warning > :global(svg) { margin-right: 0.3em }

@container (max-width: 40rem) {
  header, li { grid-template-columns: 1fr }
  .choice > :global(button) { min-height: 2.75rem }
}

@media (max-width: 36rem) {
  .plans { padding-inline: 0.8rem }
}
