#overdue { margin-bottom: 2rem; border-color: light-dark(#c62828, #ff8a80) }
