.map { margin-bottom: .75rem }
.map :global(th) { vertical-align: bottom }
.map :global(td) { padding-block: 2px; height: auto }
.strip { display: flex; gap: 4px }

.names { height: 6.6rem; align-items: end; padding-inline-end: 4rem }
.names span { flex: none; width: 35px; font-size: .75rem; white-space: nowrap; transform: translateX(1.2rem) rotate(-48deg); transform-origin: bottom left }

.square { display: grid; place-items: center; flex: none; width: 35px; height: 1.75rem; min-height: 0; border-radius: .3rem; color: var(--card); background: var(--tone, var(--secondary)) }
.square[data-kind="raised"] { color: var(--discount); background: var(--discount-soft) }
.square[data-kind="partly"] { color: var(--discount); background: linear-gradient(135deg, var(--discount-soft) 66%, var(--promise) 66%) }
.square[data-kind="unchanged"] { color: var(--muted-foreground) }
.square.thin { box-shadow: inset 0 0 0 2px var(--card), 0 0 0 2px var(--destructive) }
.square :global(svg) { width: .85rem; height: .85rem }
button.square:hover { outline: 2px solid var(--ring) }

.legend { display: flex; flex-wrap: wrap; gap: .4rem 1.25rem; margin: 0 0 .5rem; padding: 0; list-style: none; font-size: .8rem }
.legend li { display: flex; align-items: center; gap: .45rem; margin: 0 }
.legend .square { width: 1.3rem; height: 1.3rem }
