# Made to Measure Pattern Drafter

Drafts garment pieces from body measurements, in a terminal. See SPEC.md.
