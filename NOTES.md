# Notes

## Open questions
- **What is a dancer's minimum changing time?** Here each dancer has her own minimum, and each costume has a dressing time. A swap has to leave the larger of the two. A dancer who stays in the same costume needs no time, so she may dance twice in a row.
- **What if the printed order is already too tight for someone?** It's accepted, and the stage waits for her. A swap may leave such a change as short as it was, but never shortens it or makes a new one. Otherwise one tight change in the second half would forbid every swap in the first.
- **May two dances swap across a pinned number?** Yes, since the pinned one keeps its position. That includes an intermission.
- **Who starts a dance?** The spec reports only endings, so the library sends the next cast on as soon as the stage is free and they're ready. The stage manager can hold the show.

## Rules that always hold
1. No child or helper is called to two places at once.
2. A swap never takes away the time that a child needs to change.
3. A swap never moves a pinned number.
4. Every dance is in the running order exactly once, unless the stage manager cuts it.
5. The running order changes only when the stage manager says so.
6. No child is sent on unless she's here, in the right costume, and has had her minimum changing time.
7. A report or a decision that's refused changes nothing.
