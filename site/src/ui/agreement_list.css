.ranking { display: grid; grid-template-columns: repeat(auto-fit, minmax(16rem, 1fr)); gap: .75rem; margin: 0; padding: 0; list-style: none; counter-reset: question }
.ranking li { margin: 0; padding: .75rem 1rem; border-radius: .75rem; background: var(--sidebar); color: var(--muted-foreground); counter-increment: question }
.ranking strong { display: block; color: var(--foreground) }
.ranking strong::before { content: counter(question) ". "; color: var(--primary-text) }
