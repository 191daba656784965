# Pouring one folder into another

A file syncing catalog that merges two folder trees, as an HTTP service on Postgres. SPEC.md describes it.
