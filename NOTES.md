# Notes

## Open questions
- SPEC.md doesn't say whether tastes are secret. Here everyone knows them, since a cut can only look suspicious to someone who knows what the cutter likes.
- SPEC.md doesn't say whether a guest learns from what others pick. Here computer guests read only the cut.

## Rules that must always hold
1. The slices cover the whole cake, and no two overlap.
2. Exactly one slice holds the bean, and whoever gets that slice wears the crown.
3. The bean never moves after baking, and my knife never lies about it.
4. A computer guest always picks the slice it values most, under its own beliefs and tastes.
5. Everyone gets one slice, and the cutter chooses last.
6. Nobody peeks: a guest acts only on their own probes and on what the whole table can see.
