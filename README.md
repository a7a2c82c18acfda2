# Flue inspection certificate desk

An HTTP service on Postgres that certifies chimney flues. SPEC.md says what it's for.
