# Notes

README.md explains the words that are used here.

## Rules that always hold
1. No child or helper is called to two places at once, and a child who's only expected is never called anywhere.
2. No child is sent on unless she's here, in the right costume, and has had her minimum changing time.
3. A dance goes on without a child only if the stage manager has excused her, from it or altogether, since she last checked in.
4. Every dance is in the running order exactly once, unless the stage manager cuts it.
5. The running order changes only when the stage manager says so. A swap, a cut or a restore moves only the dances that it names, and a restore never interrupts what's on stage.
6. A swap never moves a pinned dance.
7. No swap, whoever thought of it, takes away the time that a child needs to change. That includes a child whom it sends back, and one whom an earlier swap, cut or restore sent back.
8. No swap names a dance to bring forward that an expected, unexcused child can't be in time for, or makes her late for one that she was in time for.
9. A swap of two coming dances is allowed unless it breaks rule 6, 7 or 8.
10. A proposed swap is of three places at most, and has never been declined or accepted, even before one of its dances was cut and restored.
11. No proposed swap, whichever wait it's for, leaves a stopped dance in its place and adds waiting before it. That goes by the whole forecast, however far off the dance is.
12. Approving an announcement never gives away a helper whom a quick change needs by its last moment.
13. A report or a decision that's refused changes nothing.
14. No function panics or loops forever.

## Other rules

### Dressing
- A check-in says what the child is wearing, even if she was dressed before she went missing. A second check-in while she's here is ignored.
- A finished change is believed even if it's early or wasn't called for, unless she's being called into another costume.
- A change that's interrupted, as when its helper leaves, starts again from the beginning.
- A child who's reported missing or is excused while she's on stage comes off at that moment, and her minimum counts from then. The dance carries on.
- No time is allowed for walking to the wings. If the stage is empty, a swap can send on a dressed cast that hadn't lined up.

### Helpers
- Any helper can dress any child. She's kept back from a child only for a quick change whose dance is earlier than that child's.
- The last moment at which a quick change could begin is when the child's previous dance ends, whatever announcement follows, or its dressing time before the stage is free for her next, whichever is later.
- That moment counts the waits for all the dances before the one that it's for. Each is supposed to go on once the stage is free and those of its cast who are here could be ready, with helpers to spare. That goes by their minimums, the due times of changes under way, even overdue ones, and the dressing times of changes not begun.
- No helper is kept back for a queue: each quick change is reckoned as if it had a helper to itself. If two children need the only helper one after the other, the stage may wait.
- No helper is kept back while the stage is empty for a hold or an absent child, as it is before the show opens.

### Swaps, restores and announcements
- A printed order that's already too tight for someone is accepted, and the stage waits for her.
- For a swap, any two of a child's dances in different costumes count as a change. That's so even if another of hers lies between them, she's excused, or the first went on without her. Exactly her changing time is enough, and she needs none between two dances in the same costume.
- A child is dressed or dressing if she's here, isn't on stage, and is wearing, or is called to put on, the costume for her next dance. So a child who had no dance to come isn't sent back by a restore, whatever she has on.
- A swap that sends a child back makes a new change, even if she hasn't danced yet, so it gets no allowance for one that was already too tight.
- Two dances may swap across a pinned dance, including an intermission, and a dance may be restored ahead of one.
- A swap is refused with `not_in_time` only if there's no other reason, and that names the lowest-numbered such child. Helpers don't come into it.
- A restore's refusal is the first of these that applies: `clock_went_back`, `no_such_dance`, `not_cut`, and `not_upcoming` for the dance that it's to go ahead of, even one that doesn't exist.
- There's one announcement at a time. It runs even if the child turns up, unless the stage manager ends it.

### Absent children
- Only an absent child, missing or excused, can be expected, and only later than now. A new time replaces the old. It lapses when the clock reaches it, she checks in or she's reported missing, but not when she's excused.
- Only an absent child can be excused from one dance, which has to be a coming one of hers. That follows the dance wherever it moves, until she checks in.
- For a deadline, a hold is supposed to end now. Neither a swap nor a `go` with no hold starts the 120 seconds again.

### Forecasts
- A change that's overdue is expected to run over by as much again, and by 30 seconds at least.
- In a forecast, an expected child's check-in ends her excuses, and comes before a dance that's due in the same second.
- A forecast that stops as `missing` names the first unexcused child in the cast who isn't expected by the deadline. If the whole cast is excused, it's enough that one of them is expected by then.
- Any wait that names a child who's now expected is `late`, even one for a later change of hers.
- A forecast stops at 2^56 seconds. Like the limit of a million dances, that's there so that no sum of times can overflow.

### Proposals
- Only one thing is proposed at a time, and only a swap can be declined. While anything else is proposed for the next dance, no swap is proposed for a later dance's trouble.
- Whether a swap would help during a hold is judged as if it were approved, and the hold then ended.
- Of two swaps that put off a missing child's dance, the one with less waiting before her dance wins. So a move of one place beats a move of three that costs five seconds.
- A dance counts as postponed by each accepted swap that names it to postpone. The count is never reset.
- A proposal to excuse a child names her in its trouble too, even if the forecast stops at another child.
- A cut may be proposed for a pinned dance.
