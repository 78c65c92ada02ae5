# A Glacier Meets the Sea

A flowline model of a glacier that ends in the sea, as a library for C. SPEC.md says what it's for.
