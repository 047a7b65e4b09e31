# Recital Backstage Caller

This is a library for the C program that runs backstage at a children's dance recital. Some children are in five numbers, and have little time to change between them. The library tells the volunteers which children to dress, line up and send on. When a costume change or a missing child threatens to leave the stage empty, it proposes something that would help, such as swapping two dances or making a short announcement.

Your program supplies the casts, costumes and helpers, reports what happens, and keeps the screens and the clock. The stage manager approves each change. The library is written in Stet, whose compiler proves its main rules, such as that no child is called to two places at once. The last two sections say [what's proved](#whats-proved) and [what's only tested](#whats-only-tested).

## A first program

Build the library and its header, from the top of this project:

    stet build --lib c backstage.stet -o dist/c

In this recital, Ava dances Swans in a tutu and then Tap in tails, with no time to change between them. The program makes a show, reports that both children are here, opens the show, and approves what the library proposes. Save it as dist/example.c.

```c
#include "backstage.h"

#include <stdio.h>
#include <stdlib.h>

#define TEXT(literal) {literal, sizeof literal - 1, 0}
#define LIST(array) {array, sizeof array / sizeof *array, 0}

enum { AVA, BEA };
enum { TUTU, TAILS };

static backstage_Dancer dancers[] = {{.name = TEXT("Ava"), .min_change = 60},
                                     {.name = TEXT("Bea"), .min_change = 60}};
static backstage_Costume costumes[] = {{.name = TEXT("tutu"), .dressing_time = 60},
                                       {.name = TEXT("tails"), .dressing_time = 60}};
static backstage_Role swans[] = {{AVA, TUTU}}, tap[] = {{AVA, TAILS}}, jig[] = {{BEA, TUTU}};
static backstage_Dance dances[] = {{.title = TEXT("Swans"), .length = 150, .cast = LIST(swans)},
                                   {.title = TEXT("Tap"), .length = 150, .cast = LIST(tap)},
                                   {.title = TEXT("Jig"), .length = 150, .cast = LIST(jig)}};

static void check(backstage_NothingOrRefusal result) {
  if (result.kind == backstage_NothingOrRefusal_ok) return;
  backstage_Text why = backstage_explain_refusal(&result.failed);
  fprintf(stderr, "%.*s\n", (int)why.size, why.data);
  exit(1);
}

int main(void) {
  backstage_Recital recital = {
      .dancers = LIST(dancers), .costumes = LIST(costumes), .dances = LIST(dances)};
  backstage_ShowOrBadRecital made = backstage_Show_new(&recital);
  if (made.kind != backstage_ShowOrBadRecital_ok) return 1;
  backstage_Show show = made.ok;

  // At second 0, each child checks in, wearing a tutu. At second 10, the show opens.
  for (int dancer = AVA; dancer <= BEA; dancer++) {
    backstage_Report here = {.kind = backstage_Report_checked_in,
                             .checked_in = {dancer, {.is_some = true, .value = TUTU}}};
    check(backstage_Show_report(&show, 0, &here));
  }
  check(backstage_Show_decide(&show, 10, &(backstage_Decision){.kind = backstage_Decision_go}));

  backstage_ProposalOrNone proposal = backstage_Show_proposal(&show);
  if (proposal.is_some && proposal.value.remedy.kind == backstage_Remedy_swap) {
    backstage_Swap swap = proposal.value.remedy.swap;
    printf("Swap %s with %s.\n", dances[swap.postpone].title.data,
           dances[swap.bring_forward].title.data);
    backstage_Decision yes = backstage_approval(&proposal.value.remedy);
    check(backstage_Show_decide(&show, 10, &yes));
  }

  const char *tasks[] = {[backstage_Task_dress] = "dress", [backstage_Task_line_up] = "line up",
                         [backstage_Task_go_on] = "go on"};
  backstage_CallList calls = backstage_Show_calls(&show);
  for (size_t i = 0; i < calls.size; i++) {
    backstage_Call call = calls.data[i];
    printf("%s: %s for %s.\n", dancers[call.dancer].name.data, tasks[call.task.kind],
           dances[call.dance].title.data);
  }

  backstage_drop_CallList(&calls);
  backstage_drop_Show(&show);
}
```

Compile it and run it:

```sh
cc -O2 -iquote dist/c dist/example.c dist/c/libbackstage.a -pthread -o dist/example
dist/example
```

It prints the proposal, and then the calls that stand once that's approved:

```text
Swap Tap with Jig.
Ava: go on for Swans.
Bea: line up for Jig.
```

A real program does the same in a loop. About once a second it reports a `tick` and any news, redraws its screens from the calls, and shows the stage manager any proposal. [hosts/c/caller.c](hosts/c/caller.c) runs a whole recital that way on a pretend clock, with one child who's late and one who never comes:

    cc -O2 -iquote dist/c hosts/c/caller.c dist/c/libbackstage.a -pthread -o dist/caller
    dist/caller

## The words used here

**The show**
- The *running order* lists the dances, and a *coming* dance is one in it that hasn't gone on. A *pinned* dance, such as the finale, is one that no swap may move.
- A *call* tells one child to dress, line up or go on. She's called to dress for her next dance as soon as she's free, and to line up once she's dressed and it's one of the next two. Some costumes need a *helper*, who dresses one child at a time.
- A *swap* makes two coming dances trade places: it *postpones* one and *brings forward* the other. A *cut* drops a coming dance, and a *restore* puts it back.
- An *announcement* fills the stage for some seconds before the next dance. A *hold* lets what's on stage finish, and then keeps the stage empty until the stage manager says `go`.
- A dance is *due on* when it would begin if the stage never waited. That goes by the dances' stated lengths, counts an approved announcement, and supposes that any hold ends now.

**Changing**
- Each child has a *minimum*, which is the least time that she gets between two dances in different costumes. Each costume has a *dressing time*. Her *changing time* is whichever is longer.
- A *quick change* is one that can't begin yet, because the child still has to come off an earlier dance. A free helper may be *kept back* for it, so that she isn't busy with someone else when she's needed.
- A swap, a cut or a restore *sends a child back* if she's already dressed or dressing for her next dance, and it gives her a next dance in another costume.

**Waiting**
- A child is *absent* until she checks in, and again if she's reported missing or is excused altogether. She's *expected* if you've reported when she'll arrive. Her dances wait for her unless the stage manager has *excused* her, from one dance or altogether.
- A dance's *deadline* is when it has waited long enough for an absent child. It's 120 seconds after the dance before it or the last hold ends, whichever is later, and never before the dance is due on.
- The *forecast* plays the show forward, supposing that everything takes its usual time and that any hold ends now. Each expected child is supposed to check in at her time, in no costume. A wait for her has the cause `late`, and a wait for a child who's here has the cause `changing`.
- A dance is *stopped* if it can't go on at all as things stand, so that the forecast ends there. The cause is `missing` if it needs a child who isn't expected by its deadline, and `no_helper` if a child needs a helper and none is here.

## The C interface

The generated dist/c/backstage.h documents the types. Each name begins with `backstage_`.

| Function | What it does |
|-|-|
| `Show_new` | It takes the dancers, helpers, costumes and dances. There may be a million dances at most. The show starts on hold, with nobody checked in. |
| `Show_report` | It takes news: `tick`, `checked_in`, `went_missing`, `helper_checked_in`, `helper_left`, `change_finished`, `dance_ended` or `expected`. |
| `Show_decide` | It takes the stage manager's word: `go`, `hold`, `swap`, `decline` (turn a swap down), `announce`, `end_announcement`, `excuse` (altogether), `excuse_from` (one dance), `cut` or `restore`. |
| `Show_calls` | It lists every call that stands now. Redraw your screens from it after each report or decision. |
| `Show_proposal` | It says who won't be ready, and what would help. To approve it, pass `approval(&remedy)` to `Show_decide`. |
| `Show_forecast` | It says when the next eight dances should go on, and who will hold them up. |
| `Show_running_order`, `Show_stage` | They give the order, and what's on stage. |
| `explain_refusal`, `explain_bad_recital` | They put a failure into English. |

- An id is a position in one of the recital's lists. An intermission is a pinned dance with no cast.
- Times are whole seconds on a clock of yours that never goes back. Report a `tick` about once a second, since that's how an announcement, a minimum changing time, an expected time or a deadline runs out.
- After `go`, each dance is sent on as soon as the stage is free and its cast is ready.
- Free each show, list, forecast and text that you're given with its `drop_` function. Don't use a show from another thread during a report or a decision.
- A wrong id or an untimely report is refused. Text that isn't UTF-8, or a `kind` that doesn't exist, aborts the process unless the function is called inside `backstage_TRY`. hosts/c/caller.c uses that for `Show_new`, so if a name, a title or a station isn't UTF-8, it says so and exits with status 1.

## What it proposes

The library looks in the forecast for trouble with the next three dances, including a wait that's caused by a queue for the helpers. It tries swaps of up to three places, and proposes the one that helps and leaves the stage empty least. If no swap helps, or the wait is 15 seconds or less, it proposes an announcement of 15 to 120 seconds once that dance is next.

### When a swap helps

That depends on the trouble.
- **For a stopped dance,** it's enough that the forecast then gets past that dance's present place. So putting off a missing child's dance can leave the stage empty, even for minutes, while the other cast dresses.
- **For a late child,** the forecast has to get past that place with less waiting up to and including it. A later dance may then wait, which can lead to a proposal to undo the swap.
- **For a change,** the same is asked, and the wait mustn't just move to a later dance: the forecast has to go further, or as far with less waiting in all. That's judged only up to the first dance that's more than three places later and needs an expected, unexcused child, so that her wait doesn't count against the swap.

Whatever it's for, a swap isn't proposed if it leaves a stopped dance in its place and adds to the waiting before it. One that has been declined or accepted is never proposed again with the same dance postponed and the same one brought forward. Its undoing may be, and the stage manager can still make either. After three swaps have postponed a dance, no more are proposed for an absent child of its cast who isn't expected.

### When a swap is refused

Every swap has to meet the five rules under "What a swap protects", below. It's refused with `pinned` if it would move a pinned dance, with `too_little_changing_time` if it would rush a child, and with `not_in_time` if an expected child couldn't arrive and dress. A swap is checked when it's decided, so a proposal can be refused if it's approved too late, or after a dance has ended early.

### Going on without a child

Once the next dance's deadline has come, one of these takes an announcement's place:
- If one of the cast is here, it proposes to excuse the first missing child from that dance. For a pinned dance, it does so at once if she's expected after the deadline. The excuse ends if she checks in.
- If none is here, it proposes to cut the dance, unless one of them is expected within 300 seconds.

### Restoring a dance

`restore` takes a `dance` that was cut, and the coming dance that it goes just `ahead_of`, or none to put it last, even when the show is over. It's then a coming dance like any other, and keeps its pin, its count of postponements, and any excuses that a check-in hasn't ended. It isn't refused for changing time or an absent child, since the stage waits as usual. It doesn't restart the deadline's 120 seconds, so if its cast is still away, another cut may be proposed at once.

It's refused with `no_such_dance`, with `not_cut`, or with `not_upcoming` if `ahead_of` isn't still to come. A dance that went on without an excused child isn't cut, so it can't be restored.

## Speed

These times were measured through C, on a shared machine on which they vary by about half from one run to the next. The recital is the one in hosts/c/tests.c, with 400 children in five numbers each, and a helper needed for every costume.

| Job | Time |
|-|-|
| A tick, or a swap, a cut or a restore | about 0.05 ms |
| The slowest proposal of the show, with 20 or 40 helpers | about 10 ms |
| The same, with five helpers | about 25 ms |
| The same, with 40 of the children late | no longer than without them |

The time for a proposal or a swap also grows with the square of the number of dances. A proposal took about 0.15 seconds for 10,000 dances, and 21 seconds for 100,000. With a million dances, a tick, a cut or a restore took less than 0.1 seconds.

## What's proved

Each rule here is written as a *claim* on `Show` or one of its functions, in [backstage.stet](backstage.stet), and `stet prove` proves that the code keeps it. The claims hold for any recital and any series of reports and decisions. They take the reports to be true, and go by the dances' stated lengths.

**Calls**
- The list of calls never names a child twice, or a helper twice, and names only those who are here. So a child who's only expected is never called.
- A child is called to dress or line up only for her own next dance. She's told to put on her costume for it, and lines up only in that costume, once the dance is one of the next two.
- A call to dress names a helper just when the costume needs one.
- A child is sent on only as a dance of hers begins, and only if she's here, in the right costume, and past her minimum changing time.
- A dance begins only with its whole unexcused cast, and not if they're all excused. A child counts as excused only if the stage manager has excused her, from that dance or altogether, since she last checked in. The dance is the next in the order, and waits for a hold, an approved announcement and the dance before it. Once those are over and its cast is ready, it does begin.

**The running order**
- The order starts as printed, and only the stage manager's swap, cut or restore changes it. Every dance is in it exactly once, unless she has cut it and hasn't restored it since.
- A swap trades just the two coming dances that it names. A cut drops just the coming dance that it names, and leaves the others in their order.
- A restore adds just the dance that it names, just ahead of the coming dance that it names or else last, and leaves the others in their sequence. It stops no dance or announcement, and takes no child off the stage. It's accepted whenever the dance is cut, any that it's to go ahead of is still to come, and the clock hasn't gone back.
- A cut or a restore changes no pin, excuse or count of postponements, and doesn't restart the deadline's 120 seconds.

**What a swap protects**

These hold for every swap, whether it's proposed or the stage manager's own.
1. Every pinned dance stays in its place.
2. A child has her changing time before each coming dance, counted from any earlier dance of hers in another costume. Two dances that were already too close may stay so, but get no closer.
3. If a swap sends a child back, she has her changing time between the swap and when her new next dance is due on.
4. Until a child who was sent back next goes on, later swaps leave her that time too, counted from the last swap, cut or restore that sent her back. That's so even if she finishes early, goes missing or is excused. She needs none for the old costume if she has it on. If she's already short, she may be left as short for the same costume, but no shorter.
5. An expected child can arrive and dress before the dance that's brought forward is due on, if it's hers. She also stays in time for each dance that she was in time for. This leaves out her minimum, and dances that she's excused from.

The stage manager's swap is accepted whenever it meets those five rules, so long as it names two coming dances in their present order and the clock hasn't gone back.

The rules don't promise that a child will be ready, and the stage waits if she isn't. They allow no time to wait for a helper, and a cut or a restore isn't held to them. So a cut, a restore or an early ending can still bring her dance sooner, and the stage then waits only until she's dressed and has had her minimum since her last dance. Nor do the rules keep time for a child who has checked in and is still getting into her first costume, or for one who had no dance to come until a restore gave her one.

**Proposals**
- A proposed swap is of three places at most, and has never been declined or accepted, even as one of the stage manager's own. Its undoing counts as a different swap. A proposed announcement is of 15 to 120 seconds.
- Once three swaps have postponed a dance, no proposed swap gives as its reason that the dance is waiting for an absent child who isn't expected.
- An excuse or a cut is proposed only for the next dance, and only at the times and for the casts that "Going on without a child" gives. An announcement is never proposed when one of them applies.
- `approval` gives the remedy that was proposed, and that's accepted if nothing has happened and the clock hasn't moved since.

**The records that those rules go by**
- Who is here, who is on stage, what each child has on, and when and in what she last came off, all follow from the reports, the decisions and the calls, as [src/roster_record.stet](src/roster_record.stet) sets out.
- When each child is expected, and which single dances she's excused from, follow from the reports and the decisions, as [src/absence_record.stet](src/absence_record.stet) sets out.
- What's on stage, when it's due to end, and when the last hold and each earlier dance ended, follow from the reports, the decisions and the clock, as [src/stage_record.stet](src/stage_record.stet) sets out. The times that a swap is judged by, and the next dance's deadline, follow from that record. What `Show_stage` gives agrees with it.

**Failures**
- A recital is accepted just when it's valid. A report or a decision is accepted just when the clock hasn't gone back and it makes sense, by `is_possible` and `is_allowed` in [src/events.stet](src/events.stet). One that's refused changes nothing.
- No function panics or loops forever. That leaves out running out of memory or stack, and a C value that's malformed, such as text that isn't UTF-8 or a `kind` that doesn't exist. It doesn't say how long a function takes.

## What's only tested

These aren't proved. They're tested by examples, and some also by thousands of random evenings, in which an observer checks the rules from outside.

- A child who's free does get her call to dress or line up, her change is due at the right time, and the earliest dance gets a helper first.
- A free helper is kept back just when a quick change would need her by the last moment at which it could begin. So approving an announcement doesn't give her away.
- Everyone gets dressed if the show stops for long enough.
- Expecting a child changes no one else's call.
- Forecasts come true, stop at the right dance, and give the right cause. If helpers are short and two things happen in the same second, a forecast can be out, since who gets a helper then depends on which is reported first. So can one in which an excused child arrives in the second that her dance could go on.
- A proposal is made when one is needed, it helps, and the right one is chosen. That includes which child is excused first.
- No proposed swap leaves a stopped dance in its place and adds waiting before it.
- The show gets finished, even if some children never come.
- A refusal gives the right reason, names the right child or dance, and is put into English.
- The C interface works, and so do both C programs that this page shows how to run. hosts/c/caller.c explains text that isn't UTF-8.

`stet build` runs neither the proofs nor the tests. After a change, run `stet prove --thorough` and then `stet test --thorough --scripts`. [NOTES.md](NOTES.md) has the finer rules that this page leaves out, and [AGENTS.md](AGENTS.md) says where things are in the code.
