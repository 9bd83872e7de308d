.explanation { width: min(35rem, 100vw); max-width: none }
.heading { align-items: start; flex-wrap: nowrap }
h2 { font: 700 1.5rem var(--font-heading) }
h3 { margin-bottom: .5rem; font: 600 .875rem var(--font-sans) }
section { margin-top: .5rem }

.answer { display: grid; gap: .6rem; padding: 1rem 1.1rem; border-radius: .75rem; background: var(--tone-soft, var(--secondary)) }
.answer strong { font: 700 2.3rem/1 var(--font-heading); color: var(--tone, inherit) }
.answer dl { display: flex; flex-wrap: wrap; gap: .5rem 2rem; margin: 0 }
.answer dt { font-size: .8rem; color: var(--muted-foreground) }
.answer dd { margin: 0; font-weight: 600 }

ol { margin: 0; padding: 0; list-style: none }
li { display: flex; align-items: center; gap: .75rem; margin: 0 }
.verdict, .outlook strong { margin-inline-start: auto; text-align: end }

.ladder li { display: grid; grid-template-columns: 1fr auto 1.5rem; padding: .5rem .75rem; border: 1px solid transparent; border-radius: .6rem }
.ladder .applies { border-color: var(--ring); background: var(--card) }
.verdict { max-width: 26vw; font-size: .8rem; color: var(--muted-foreground) }
.applies .verdict { font-weight: 700; color: var(--primary-text) }

.steps [aria-pressed="true"] { background: var(--primary); color: var(--primary-foreground) }
.alert + .alert { margin-top: .4rem }

.outlook li { padding: .45rem 0; border-top: 1px solid var(--border) }
