# Seed library

An HTTP service for a seed library, as SPEC.md describes. NOTES.md has its rules.
