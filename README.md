# associative

An associative processor, as a Stet package. SPEC.md describes it, and NOTES.md has its rules.
