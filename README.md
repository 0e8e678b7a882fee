# Scan Rate Study Archive

An HTTP service on Postgres that stores each group's cyclic voltammograms, and works out diffusion
coefficients from them. SPEC.md describes it, and NOTES.md has its rules.
