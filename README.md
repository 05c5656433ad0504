# Library Hold Router
Decides where each returned book should go and which branch should pull a copy. It's a Stet library that a circulation system in Go calls. SPEC.md is the brief, and NOTES.md has the rules.
