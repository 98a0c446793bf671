# Notes

## Open questions about the spec
- **Does an open fault stop a promotion?** The brief leaves the decision to the panel, so it
  doesn't. The promotion records the faults that were open, and they stay open in the next stage.
- **Who is the "usual teacher"?** Here a student has one at a time, so any two different
  instructors include one who isn't. A former teacher counts as an outsider at once.
- **Is a tilted drawing wrong?** Only size and position are to be ignored, so the fit never turns
  or mirrors a drawing, and a tilt counts as an error.
- **Who checks that the coordinates match the paper?** Nobody here. They're taken on trust, and
  a student who makes them up can clear a fault.

## Rules that must always hold
1. Moving or uniformly enlarging my drawing never changes its assessment.
2. A fault that's confirmed against me is cleared only by a later drawing of mine that tests the
   same proportion and gets it right.
3. I'm promoted only by two instructors, one of whom isn't my usual teacher, and only by one stage
   at a time.
4. A fault is confirmed against me only by an instructor, and only if it recurs in my drawings.
5. My drawings, the references that they were measured against and the critiques of them are never
   rewritten or lost.
6. No other student can read my record or hand in a drawing as me.
