# Question bank

An exam board's question bank, as an HTTP service on Postgres. SPEC.md says what it's for.
