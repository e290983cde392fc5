.limit, .advice { margin: 0; text-align: center; font-size: 0.9rem; color: var(--faint) }
