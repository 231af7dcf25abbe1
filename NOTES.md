# Notes

## Open questions
SPEC.md is a short brief, so these were decided here. The owner should confirm them.

1. **What does an organization know?** Whatever any of its people knew while they worked there.
   Someone who changes jobs takes their knowledge along, and the old employer keeps it too.
2. **Does a sealed envelope count?** It isn't known to anyone, but its holder could open it. So it
   counts towards "enough pieces to act alone" for the holder and their employers, and for an
   employer that they've left, until the seal is next seen intact.
3. **What about a handover that has already happened?** Only a planned one is refused. Facts are
   recorded however bad they are, and the assessment then says what to do.
4. **Who has a lost piece?** The assessment assumes that anyone might. The refusal of a handover
   doesn't, since one loss could then stop every handover.
5. **Is an old generation harmless?** No. A quorum of its own pieces still opens the key, and a
   reissue can't cure that. So old generations are still tracked, and reported apart.
6. **Can a wrong entry be taken back?** No. If someone was wrongly recorded as having seen a piece,
   it counts until the next generation.
7. **Are related organizations one?** No. List a parent company as a second employer.

## Rules that must always hold
1. Once someone has seen a piece, it counts as known to them for its whole generation, and to
   every organization that employs them then or later.
2. Pieces from different generations never add up to a quorum.
3. No planned handover, and no issue of pieces, gives one organization or person enough pieces to
   act alone.
4. We're never told that all is well while too few pieces are available, or while someone could
   have seen enough of them.
5. The people proposed for a ceremony can come, and hold enough pieces to use the key.
6. The record of who has held what is never rewritten, and only our recorders add to it.
