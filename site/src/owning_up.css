.owning-up { display: flex; align-items: center; gap: 0.7rem; margin-bottom: 0.5rem; padding-bottom: 0.5rem; border-bottom: 1px solid var(--rule) }
.owning-up > :global(button) { flex: none }
p { margin: 0; color: var(--faded); font-size: 0.88rem; line-height: 1.3 }
.obstacle { color: inherit; font-style: italic }

@media (max-width: 54rem) {
  .owning-up > :global(button) { min-height: 2.75rem }
}
