# pairing

Pairs two lists at the lowest total cost. SPEC.md says what it's to do, and NOTES.md has its rules.
