#overdue { margin-bottom: 2rem; border-color: light-dark(#c62828, #ff8a80) }

/* The note's form may be drawn inside a table's cell, and mustn't inherit from that. */
form { text-align: start; line-height: 1.45 }
