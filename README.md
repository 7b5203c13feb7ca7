# stacks

Keeps several contiguous, growing areas in one small region of memory, and shares out the gaps between them by Garwick's method. SPEC.md has the brief, and NOTES.md the rules.
