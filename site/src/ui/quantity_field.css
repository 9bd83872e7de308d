.quantity { display: grid; justify-items: end; gap: .25rem }
small { max-width: 17rem; color: var(--destructive); text-align: end }
