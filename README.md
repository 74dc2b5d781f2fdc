# Grease trap cleaning exceptions

An HTTP service that judges restaurants' requests to clean their grease traps less often. SPEC.md
describes it, and NOTES.md has its rules and the open questions.
