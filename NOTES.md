# Notes

## Open questions
- Should a child count as sent back if a restore gives her a dance when she had none to come? She may have on the costume for a dance that was cut a moment before. But she isn't dressed for a next dance, so she doesn't count, and a swap may then leave her less than her changing time. It would count if the restore came before the cut.
- Should rule 19 also stop a swap that's for an earlier dance's wait? It's worded for every swap, so it does, even where the stopped dance is far off and the swap would otherwise help.

## Rules that always hold
1. No child or helper is called to two places at once.
2. A swap never takes away the time that a child needs to change.
3. A swap never moves a pinned number.
4. Every dance is in the running order exactly once, unless the stage manager cuts it.
5. The running order changes only when the stage manager says so.
6. No child is sent on unless she's here, in the right costume, and has had her minimum changing time.
7. A report or a decision that's refused changes nothing.
8. No swap, proposed or approved, sends a dressed or dressing child back to change with less time than she needs.
9. A swap of two coming dances is allowed unless it moves a pinned number, breaks rule 15 or rushes a child, where any two of her dances in different costumes count as a change.
10. A dance goes on without a child only if the stage manager has excused her, from it or altogether, since she last checked in.
11. A swap moves only the two dances that it names, and a cut leaves the others in their order.
12. A proposed swap is of three places at most, and hasn't been declined.
13. No call panics or loops forever.
14. No swap, whoever thought of it, takes the time that she needs from a child who was sent back to change, whether by a swap, a cut or a restore.
15. No swap names a dance to bring forward that an expected, unexcused child can't be in time for, or makes her late for one that she was in time for.
16. A child who's only expected is never called anywhere.
17. A restore never interrupts what's on stage, or changes the sequence of the other dances.
18. No swap that has been accepted is proposed again.
19. No swap is proposed that leaves a stopped dance in its place and adds waiting before it.
20. Approving an announcement never gives away a helper whom a quick change needs by its last moment.

## Other rules
- Each dancer has her own minimum changing time, and each costume has a dressing time. A swap has to leave the larger of the two, and exactly that much is enough. A dancer who stays in the same costume needs no time, so she may dance twice in a row.
- Any two of a child's dances in different costumes count as a change, even one that she may not make. So if she's cast in red and then twice in blue, the second blue dance can't move too near the red one. A dance that went on without her counts too.
- A printed order that's already too tight for someone is accepted, and the stage waits for her. A swap may leave such a change as short as it was, but never shortens it or makes a new one.
- A child is dressed or dressing if she's here, isn't on stage, and is wearing, or is called to put on, the costume for her next dance. If a swap gives her a next dance in another costume, her changing time counts from the swap until that dance is due on, even if she hasn't danced yet. That's a new change, so it gets no allowance for one that was already too tight.
- A cut or a restore that gives a dressed or dressing child a next dance in another costume sends her back too, but isn't refused for it.
- For later swaps, her time counts from the last swap, cut or restore that sent her back, until she next goes on. That's so even if she finishes early, goes missing or is excused. She needs no time for her old costume while she still has it on, or once she's reported in it again. If she's already short, a swap may leave her as short for the same costume, but no shorter.
- A cut, a restore, or a dance or an announcement that ends early, can still bring her dance sooner. The stage then waits until she's dressed and has had her minimum since her last dance, and not since she was sent back.
- For a swap, a dance is due on by the stated lengths, counting an approved announcement, and supposing that a hold ends now.
- Whether a swap would help during a hold is judged as if it were approved, and the hold then ended.
- Two dances may swap across a pinned number, including an intermission.
- The library sends the next cast on as soon as the stage is free and they're ready, unless the stage manager holds the show.
- A child is called only for her own next dance. She's called to dress as soon as she's free, and to line up once she's dressed and that dance is one of the next two.
- Any helper can dress any child, one at a time. The earliest dance is served first, and a free helper is kept back if a quick change for an earlier dance would otherwise lack one at the last moment that it could begin.
- A quick change's last moment is when her previous dance ends, whatever announcement follows, or its dressing time before the stage is free for her next, whichever is later.
- That moment counts the waits for all the dances before the one that it's for. Each is supposed to go on once the stage is free and those of its cast who are here could be ready, with helpers to spare. That goes by their minimums, the due times of changes under way, even overdue ones, and the dressing times of changes not begun.
- No helper is kept back for a queue: each quick change is reckoned as if it had a helper to itself. If two children need the only helper one after the other, the stage may wait.
- No helper is kept back while the stage is empty for a hold or an absent child, as it is before the show opens.
- A change that's interrupted, as when its helper leaves, starts again from the beginning.
- A check-in says what the child is wearing, even if she was dressed before she went missing. A second check-in while she's here is ignored.
- A finished change is believed even if it's early or wasn't called for, unless she's being called into another costume. She still gets her own minimum before she goes on.
- A change that's overdue is expected to run over by as much again, and by 30 seconds at least.
- A dance whose whole cast is excused, from it or altogether, doesn't go on. It waits until one of them checks in, or it's cut.
- An excused child's changing times still limit swaps, since she may come back.
- A cut stands until the dance is restored. It may drop a pinned number or shorten a change, and the stage then waits for the child.
- A restore puts a cut dance just ahead of a coming one, pinned or not, or else last, even once the show is over. It isn't refused for changing time or an absent child.
- A restored dance keeps its pin, its count of postponements, and the swaps of it that were accepted or declined. It keeps its excuses too, except that a child's check-in ends hers even while it's cut.
- A restore's refusal is the first of these that applies: `clock_went_back`, `no_such_dance`, `not_cut`, and `not_upcoming` for the dance that it's to go ahead of, even one that doesn't exist.
- An approved announcement counts as changing time, and runs even if the child turns up, unless the stage manager ends it. There's one at a time.
- A swap that puts off a missing child's dance is proposed even if it leaves the stage empty. Between two such swaps, the one with less waiting before her dance wins, so a move of one place beats a move of three that costs five seconds.
- A dance is stopped if the forecast stops at it. A swap for its trouble that leaves it in its place has to get the forecast past it. A swap for an earlier wait needn't.
- Only one thing is proposed at a time, and only a swap can be declined. While anything else is proposed for the next dance, no swap is proposed for a later dance's trouble.
- A swap that has been declined or accepted, even one of the stage manager's own, isn't proposed again with the same dance postponed and the same one brought forward. Its undoing may be, and she can still make either. Her own swaps may be of any distance.
- A forecast stops at 2^56 seconds. Like the limit of a million dances, that's there so that no sum of times can overflow.
- No time is allowed for walking to the wings. If the stage is empty, a swap can send on a dressed cast that hadn't lined up.
- Only an absent child, missing or excused, can be expected, and only later than now. A new time replaces the old. It lapses when the clock reaches it, she checks in or she's reported missing, but not when she's excused.
- Only an absent child can be excused from one dance, which has to be a coming one of hers. That follows the dance wherever it moves, until she checks in.
- An expected child is in time for a dance that's due on no sooner than her time plus its costume's dressing time. Helpers and her minimum don't come into it. A swap that's refused for this, and for nothing else, names the lowest-numbered such child.
- A dance's deadline is 120 seconds after the dance before it or the last hold ends, whichever is later, and never before it's due on. A hold is supposed to end now, and a `go` with no hold changes nothing. A swap, a cut or a restore doesn't start the 120 seconds again.
- A forecast has each expected child check in at her time, in no costume, which ends her excuses. She does so before a dance that's due in that same second goes on.
- A forecast stops at the first missing, unexcused child in a cast who isn't expected by the dance's deadline. If the whole cast is excused, it's enough that one of them is expected by then.
- Any wait that names a child who's now expected is `late`, even one for a later change of hers. A swap helps with it if it lessens the total waiting up to and including that dance's present place, and the forecast still gets that far.
- In judging and choosing swaps for a `changing` wait, each forecast ends just before the first dance that's more than three places after the waiting one and needs a child who's now expected and unexcused. Rule 19 still goes by the whole forecast.
- Once three accepted swaps have named a dance to postpone, no swap is proposed for its trouble while that names an absent child who isn't expected. The count is never reset.
- In place of an announcement, if one of the cast is here, it proposes to excuse the first missing, unexcused child from the dance. That's at the deadline, or at once if the dance is pinned and she's expected after the deadline. The proposal's trouble names her too, even if the forecast stops at another child.
- In place of an announcement, if none of the cast is here at the deadline, it proposes to cut the dance, even a pinned one, unless one of them is expected within 300 seconds of now.
