# spectral

Grades multipliers for congruential random generators by the spectral test. SPEC.md says what it's
to do, and NOTES.md lists the rules that it must keep.
