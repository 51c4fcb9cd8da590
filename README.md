# Tick Table Change Impact

An HTTP service that stores a venue's effective-dated tick tables. SPEC.md says what it's for.
