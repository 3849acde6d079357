# Pest trap monitoring

An HTTP service on Postgres that records checks of pest traps, and flags the sites that need treatment. SPEC.md describes it.
