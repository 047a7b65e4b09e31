# Recital Backstage Caller

A library for a C backstage program. It tells volunteers which children to dress, line up and send on. When a costume change or a missing dancer threatens the show, it proposes a nearby swap or a short announcement. It plans around children who are late, says when to go on without one, and can put back a dance that was cut. Your program keeps the screens and the clock, and the stage manager approves each change.

## Build it, and try the demo

    stet build --lib c backstage.stet -o dist/c
    cc -O2 -iquote dist/c hosts/c/caller.c dist/c/libbackstage.a -pthread -o dist/caller
    dist/caller

The demo runs a recital of five numbers. Here's part of it:

     4:00  ** Ava won't be ready for Top Hats: swap Top Hats with Bea's Solo
     4:00  Ava: go on for Little Swans
     4:00  Bea: go on for Little Swans
     5:00  ** Dot is expected at 10:00
     6:00  Ava: put on tails in the hall, with no helper
     6:00  Bea: go on for Bea's Solo
     7:00  Ava: line up for Top Hats
     7:40  ** Dot won't be ready for Bumblebee: announce for 35 seconds
      ...
    14:35  ** Eve won't be ready for Finale: go on without Eve
    14:35  Ava: go on for Finale

## Call it from C

Start from [hosts/c/caller.c](hosts/c/caller.c). The generated dist/c/backstage.h documents the types. Each name begins with `backstage_`.

| Function | What it does |
|-|-|
| `Show_new` | Takes the dancers, helpers, costumes and dances. There may be a million dances at most. The show starts on hold, with nobody checked in. |
| `Show_report` | Takes news: `tick`, `checked_in`, `went_missing`, `helper_checked_in`, `helper_left`, `change_finished`, `dance_ended` or `expected` (when an absent child will arrive). |
| `Show_decide` | Takes the stage manager's word: `go`, `hold`, `swap`, `decline`, `announce`, `end_announcement`, `excuse` (go on without a child), `excuse_from` (the same, for one dance), `cut` or `restore` (put back a dance that was cut). |
| `Show_calls` | Lists every call that stands now: `dress`, `line_up` or `go_on`. Redraw your screens from it after each report or decision. |
| `Show_proposal` | Says who won't be ready, and what would help. To approve it, pass `approval(&remedy)` to `Show_decide`. |
| `Show_forecast` | Says when the next eight dances should go on, and who will hold them up. |
| `Show_running_order`, `Show_stage` | Give the order, and what's on stage. |
| `explain_refusal`, `explain_bad_recital` | Put a failure into English. |

- An id is a position in one of the recital's lists. An intermission is a pinned dance with no cast.
- Times are whole seconds on a clock of yours that never goes back. Report a `tick` about once a second, since that's how an announcement, a minimum changing time, an expected time or a deadline runs out.
- After `go`, each dance is sent on as soon as the stage is free and its cast is ready.
- Free each show, list, forecast and text that you're given with its `drop_` function. Don't use a show from another thread during a report or a decision.
- A wrong id or an untimely report is refused. Text that isn't UTF-8, or a `kind` that doesn't exist, aborts the process unless the call is inside `backstage_TRY`. The sample caller uses that for `Show_new`, so if a name, a title or a station isn't UTF-8, it says so and exits with status 1.

## What it proposes

It watches the next three dances, and plays the show forward to find a wait, including one caused by a queue for the helpers. During a hold, it supposes that the show resumes now.

It tries swaps of up to three places, and proposes the one that leaves the stage empty least, counting up to the first dance that can't go on at all. If no swap helps, or the wait is 15 seconds or less, it proposes an announcement of 15 to 120 seconds once that dance is next.

A swap that has been declined or accepted is never proposed again with the same dance postponed and the same one brought forward. Its undoing may be, and the stage manager can still make either.

A swap that puts off a missing child's dance always counts as helping. It can leave the stage empty, even for minutes, while the other cast dresses. One that leaves the dance at which the forecast stops in its place helps that dance only if the forecast then gets past it. Whatever it's for, such a swap is never proposed if it adds to the total waiting before that dance.

A swap has to leave every child her changing time. If it sends a child who's already dressed, or dressing, back to change, that time counts from the swap, and every later swap has to leave it to her, including the stage manager's own. A cut or a restore that sends her back counts in the same way for later swaps, though it's never refused for that. A swap is checked when it's decided, so a proposal that's approved too late, or after a dance has ended early, can be refused with `too_little_changing_time`. A cut, a restore or an early ending can still bring her dance sooner, and the stage doesn't wait out the time from when she was sent back.

### Late children

A dance's *deadline* is 120 seconds after the dance before it or the last hold ends, whichever is later, and never before it's due on. The forecast supposes that each expected child checks in at her time, in no costume, and a wait for her has the cause `late`. It stops, as `missing`, at a dance that needs a child who isn't expected by its deadline.

A swap for a `changing` wait is judged only up to the first dance that's more than three places later and needs an expected, unexcused child, so that her wait doesn't count against it. The forecast that's shown still goes further.

For a late child, a swap helps if it lessens the waiting up to and including her dance's present place, even if a later dance then waits. That can lead to a proposal to undo it, but not to make it again. After three swaps have postponed a dance, no more are proposed for an absent child of its cast who isn't expected.

A swap is refused with `not_in_time` if an expected child couldn't arrive and dress for the dance that it brings forward, or for one that she was in time for. Dances that she's excused from don't count.

Once the deadline has come, one of these takes an announcement's place:
- If one of the cast is here, it proposes to excuse the first missing child from that dance. For a pinned dance, it does so at once if she's expected after the deadline. The excuse ends if she checks in.
- If none is here, it proposes to cut the dance, unless one of them is expected within 300 seconds.

### Restoring a dance

`restore` takes a `dance` that was cut, and the coming dance that it goes just `ahead_of`, or none to put it last, even when the show is over. It's then a coming dance like any other, and keeps its pin, its count of postponements, and any excuses that a check-in hasn't ended. It isn't refused for changing time or an absent child, since the stage waits as usual. It doesn't restart the deadline's 120 seconds, so if its cast is still away, another cut may be proposed at once.

It's refused with `no_such_dance`, with `not_cut`, or with `not_upcoming` if `ahead_of` isn't still to come. A dance that went on without an excused child isn't cut, so it can't be restored.

### Speed

With 400 children in five numbers each, working out a proposal took up to 8 ms with 20 helpers or more, and up to 80 ms with five. With 40 of them late, it took up to about twice as long. The time also grows with the square of the number of dances, and was 0.3 seconds for 10,000.

## What's proved

The claims are on `Show` and its functions, in [backstage.stet](backstage.stet). They hold for any recital and any series of reports and decisions. They take the reports to be true, and go by the dances' stated lengths.

**Calls**
- The list of calls never names a child twice, or a helper twice, and names only those who are here. So a child who's only expected is never called.
- A child is called to dress or line up only for her own next dance. She's told to put on her costume for it, and lines up only in that costume, once the dance is one of the next two.
- A call to dress names a helper just when the costume needs one.
- A child is sent on only as a dance of hers begins, and only if she's here, in the right costume, and past her minimum changing time.
- A dance begins only with its whole unexcused cast, and not if they're all excused. A child counts as excused only if the stage manager has excused her, from that dance or altogether, since she last checked in. The dance is the next in the order, and waits for a hold, an approved announcement and the dance before it. Once those are over and its cast is ready, it does begin.

**The running order**
- The order starts as printed, and only the stage manager's swap, cut or restore changes it. Every dance is in it exactly once, unless she has cut it and hasn't restored it since.
- A swap trades just the two coming dances that it names. A cut drops just the coming dance that it names, and leaves the others in their order.
- A restore adds just the dance that it names, just ahead of the coming dance that it names or else last, and leaves the others in their sequence. It stops no dance or announcement, and takes no child off the stage. It's accepted whenever the dance is cut, any that it's to go ahead of is still to come, and the clock hasn't gone back.
- A cut or a restore changes no pin, excuse or count of postponements, and doesn't restart the deadline's 120 seconds.

**What a swap protects**

These hold for every swap, whether it's proposed or the stage manager's own. A child's *changing time* is her minimum or the new costume's dressing time, whichever is longer.
1. Every pinned number stays in its place.
2. A child has her changing time before each coming dance, counted from any earlier dance of hers in another costume. Two dances that were already too close may stay so, but get no closer.
3. A swap, a cut or a restore *sends a child back* if she's dressed or dressing for her next dance, and it gives her a next dance in another costume. If a swap does, she has her changing time between the swap and when that dance is due on.
4. Until she next goes on, later swaps leave her that time too, counted from the last swap, cut or restore that sent her back. That's so even if she finishes early, goes missing or is excused. She needs none for the old costume if she has it on. If she's already short, she may be left as short for the same costume, but no shorter.
5. An expected child can arrive and dress before the dance that's brought forward is due on, if it's hers. She also stays in time for each dance that she was in time for. This leaves out her minimum, and dances that she's excused from.

The stage manager's swap is accepted whenever it meets those five rules, so long as it names two coming dances in their present order and the clock hasn't gone back.

The rules don't promise that a child will be ready, and the stage waits if she isn't. They allow no time to wait for a helper, and a cut or a restore isn't held to them. Nor do they keep time for a child who has checked in and is still getting into her first costume, or for one who had no dance to come until a restore gave her one.

**Proposals**
- A proposed swap is of three places at most, and has never been declined or accepted, even as one of the stage manager's own. Its undoing counts as a different swap. A proposed announcement is of 15 to 120 seconds.
- Once three swaps have postponed a dance, no proposed swap gives as its reason that the dance is waiting for an absent child who isn't expected.
- An excuse or a cut is proposed only for the next dance, and only at the times and for the casts that "Late children" gives. An announcement is never proposed when one of them applies.
- `approval` gives the remedy that was proposed, and that's accepted if nothing has happened and the clock hasn't moved since.

**The records that those rules go by**
- Who is here, who is on stage, what each child has on, and when and in what she last came off, all follow from the reports, the decisions and the calls, as [src/roster_record.stet](src/roster_record.stet) sets out.
- When each child is expected, and which single dances she's excused from, follow from the reports and the decisions, as [src/absence_record.stet](src/absence_record.stet) sets out.
- What's on stage, when it's due to end, and when the last hold and each earlier dance ended, follow from the reports, the decisions and the clock, as [src/stage_record.stet](src/stage_record.stet) sets out. The times that a swap is judged by, and the next dance's deadline, follow from that record. What `Show_stage` gives agrees with it.

**Failures**
- A recital is accepted just when it's valid. A report or a decision is accepted just when the clock hasn't gone back and it makes sense, by `is_possible` and `is_allowed` in [src/events.stet](src/events.stet). One that's refused changes nothing.
- No call panics or loops forever. That leaves out running out of memory or stack, and a C value that's malformed, such as text that isn't UTF-8 or a `kind` that doesn't exist. It doesn't say how long a call takes.

## What's only tested

These are tested by examples, and some also by random evenings in which an observer checks the rules from outside.

- That a child who's free does get her call to dress or line up, when her change is due, and who gets a helper first.
- That a free helper is kept back just when a quick change would need her by its last moment, which counts the waits before it. So approving an announcement doesn't give her away.
- That everyone gets dressed if the show stops for long enough.
- That expecting a child changes no one else's call.
- That forecasts come true, where they stop, and which cause they give. If helpers are short and two things happen in the same second, a forecast can be out, since who gets a helper then depends on which is reported first. So can one in which an excused child arrives in the second that her dance could go on.
- That a proposal is made when one is needed, that it helps, and which is chosen, including which child is excused first.
- That no proposed swap leaves the dance at which the forecast stops in its place, and adds waiting before it.
- That the show gets finished, even if some children never come.
- Which reason a refusal gives, whom it names, and its English.

The C interface, and what the sample caller says of text that isn't UTF-8, are tested by test/hosts.sh. `stet build` doesn't run the proofs, so run `stet prove` after a change.
