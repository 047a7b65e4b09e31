# Notes

## Open questions
- **What is a dancer's minimum changing time?** Here each dancer has her own minimum, and each costume has a dressing time. A swap has to leave the larger of the two. A dancer who stays in the same costume needs no time, so she may dance twice in a row.
- **What if the printed order is already too tight for someone?** It's accepted, and the stage waits for her. A swap may leave such a change as short as it was, but never shortens it or makes a new one. Otherwise one tight change in the second half would forbid every swap in the first.
- **May two dances swap across a pinned number?** Yes, since the pinned one keeps its position. That includes an intermission.
- **Who starts a dance?** The spec reports only endings, so the library sends the next cast on as soon as the stage is free and they're ready. The stage manager can hold the show.

## Rules that always hold
1. No child or helper is called to two places at once.
2. A swap never takes away the time that a child needs to change.
3. A swap never moves a pinned number.
4. Every dance is in the running order exactly once, unless the stage manager cuts it.
5. The running order changes only when the stage manager says so.
6. No child is sent on unless she's here, in the right costume, and has had her minimum changing time.
7. A report or a decision that's refused changes nothing.

## Other rules
- A child is called only for her own next dance. She's called to dress as soon as she's free, and to line up once she's dressed and that dance is one of the next two.
- Any helper can dress any child, one at a time. The earliest dance is served first, and a free helper is kept back if a quick change for an earlier dance would otherwise lack one.
- A change that's interrupted, as when its helper leaves, starts again from the beginning.
- A check-in says what the child is wearing, even if she was dressed before she went missing. A second check-in while she's here is ignored.
- A finished change is believed even if it's early or wasn't called for, unless she's being called into another costume. She still gets her own minimum before she goes on.
- A change that's overdue is expected to run over by as much again, and by 30 seconds at least.
- A dance whose whole cast is excused doesn't go on. It waits until one of them checks in, or it's cut.
- An excused child's changing times still limit swaps, since she may come back.
- A cut is final. It may drop a pinned number or shorten a change, and the stage then waits for the child.
- An approved announcement counts as changing time, and runs even if the child turns up, unless the stage manager ends it. There's one at a time.
- A declined swap isn't proposed again, but the stage manager can still make it. Her own swaps may be of any distance.
- No time is allowed for walking to the wings. If the stage is empty, a swap can send on a dressed cast that hadn't lined up.
