# Balcony Cutting Exchange

An HTTP service on Postgres that follows herb cuttings from balcony to balcony. SPEC.md is its brief.
