# Reviews

## 2027-01-08, at b01f8b9

One bug was found. It and the cases below were all seen through the C interface.

### What was tried
- The ticket's cases, a restore made twice, and restores with negative and huge ids.
- 8,000 random evenings with late and missing children, holds, swaps, cuts and restores. Every one finished, every restore went where it should, no accepted swap was proposed again, and every proposal that was approved at once was accepted. About 17,000 forecasts were played out second by second, and all came true.
- 200 of those evenings under the address sanitizer, with the recital freed straight after `Show_new`.
- An empty recital, and the largest times and lengths.
- Size: a proposal took under 0.05 seconds for 2,000 children in 300 dances, and 0.14 for 10,000 dances. A cut and a restore among a million took 0.1. Swaps and proposals weren't run for a million.
- The README's build commands and demo, and test/hosts.sh.

### Bug: approving an announcement gives away the helper who was kept for a quick change

**Input.** The order is Opening (Ava, in a leotard), Swans (Ava, in a tutu), Solo (Bea, in a tutu). All are pinned, and last 150 seconds. A leotard takes 60 seconds with no helper, and a tutu 100 with one. Pat is the only helper, and both minimums are 60.
1. At 0, Pat checks in, and so does Ava, in her leotard. The show opens at 1000.
2. At 1140, Bea checks in, in no costume. She has no call, since Pat is kept for Ava. Swans is forecast for 1250, and an announcement of 100 seconds is proposed to cover Ava's change.
3. At 1140, that's approved. Opening is reported ended at 1150, and each change is reported when it's due.

**The right answer.** Pat is still kept, and dresses Ava from 1150 to 1250. Swans goes on at 1250, as the announcement ends. NOTES.md says that "a free helper is kept back if a quick change for an earlier dance would otherwise lack one at the last moment that it could begin", and that an approved announcement counts as changing time. That moment is 1150. Bea loses nothing, since she can dress from 1250 to 1350 for Solo at 1400. All of that is what happens if the proposal is ignored.

**What it did.** On the approval, it called Pat to dress Bea until 1240. Ava came off at 1150, and had no call until 1240. The announcement ended at 1250, a second one of 90 seconds was proposed, and Swans went on at 1340. So taking the library's advice made the gap 190 seconds, where ignoring it left 100.

In 300 simulated recitals of 40 children, 30 dances and three helpers, with nobody late, approving a proposed announcement put its dance off beyond that announcement in two, by up to 32 seconds.

### For the owner to decide

README.md or NOTES.md allows each of these, but each could hurt.

1. **Should a child whom a restore sends back to change keep her time, as she does after a swap?** Ava needs 240 seconds, and is in her tutu. At 1070 Tap is restored, due on at 1450, and she's called to put on tails. At 1080 another child goes missing, and the library proposes bringing Tap forward to 1150, and accepts that. Ava is left 80 seconds. Had a swap sent her back, that same swap would be refused. NOTES.md treats a cut as it does a restore.
2. **Should a child who has just arrived keep her time to dress?** Ava is expected at 1141, and her costume takes 200 seconds. At 1140 the stage manager's swap to put her on at 1150 is refused with `not_in_time`. If she checks in first, at 1140 and in no costume, it's accepted, and the stage is to wait 190 seconds. Undoing it is then proposed.
3. **Should a late child get a group dance that went on without her?** Its restore is refused with `not_cut`, so she still goes home without it. This is the open question in NOTES.md.
4. **Should a restore be met at once with a proposal to cut it again?** The show ends at 1600, and Solo is restored at 1720, before Ava has checked in or been reported as expected. Cutting Solo is proposed in that second.
5. **Should there be a deadline when no helper is here?** A pinned dance needed one for a single child, and none came. Approving every proposal gave 60 announcements in an hour, and nothing else was ever proposed.
6. **Should a stale report undress a child?** Ava is lined up in tails, ten seconds before her dance. A report then says that she's dressed in her earlier costume. It's believed, so she's sent to put on tails again, and the stage is to wait 50 seconds.
7. **Should an announcement be proposed if it lets an excuse lapse?** Ava is excused from the next dance, and expected at 1160. It would go on at 1155, after a wait of five seconds, so an announcement of 15 is proposed. Once that's approved, she arrives during it, and the dance is forecast for 1250, when she's dressed. The proposal gives no sign of that.

## 2027-01-08, a second review, at 04288d3

Two more bugs were found. Both leave the stage empty for longer than it need be. They and the cases below were all seen through the C interface. The code hasn't changed since the first review, so its bug still stands.

### What was tried
- Whether the advice helps. 1,000 simulated recitals, of 40 children (three of them late), 30 dances and three helpers, were each run with every swap approved, and again with every swap declined. All finished, and at most four swaps were proposed in a row. Approving made 81 of them longer, by up to 350 seconds. Those weren't traced one by one.
- 500 evenings with changes and endings reported early and late, and helpers who come and go. Each gave the same kinds of call and proposal, and the same forecast times, with every report and decision sent twice, with the children numbered backward, and with the clock started near 2^32.
- Four threads reading one show, and four running shows of their own. The answers matched one thread's.
- A day of ticks, each with a proposal, a forecast and the calls. The heap didn't grow.
- Huge casts that all need a helper. A proposal took 0.04 seconds for 400 children with one helper, and 1 second for 2,000.
- By hand: two children's troubles at once, stale approvals, and mistakes that are put right at once.

### Bug 1: a swap is proposed whose only effect is to leave the stage empty

**Input.** The order is Opening (pinned, Cy), Jig (Di), Swans (Bea, in a tutu), Finale (pinned, Ava and Cy). Jig lasts 240 seconds, and the others 150. A tutu takes 240 seconds, and everyone else's leotard 60, with no helper. Every minimum is 60.
1. Cy and Di check in at 0, dressed. The show opens at 1000.
2. At 1140, Bea checks in, in no costume. Jig is forecast for 1150 and Swans for 1390, with no waiting. Finale is due on at 1540, and its deadline is 1660.
3. At 1140, Ava is reported as expected at 1661.

**The right answer.** No swap is proposed. Finale can't move, and no order of Jig and Swans gets Ava here sooner or lessens the waiting. Once Finale is next, at 1390, going on without her is proposed, as README.md says for a pinned dance whose child is expected after the deadline. Finale then goes on at 1540, and the stage is never empty. That's what happens if the swap is declined. A stage manager who would rather wait for Ava gets Finale at 1721.

**What it did.** It proposed swapping Jig and Swans, because Ava is missing from Finale. Approving that puts off Di, who is lined up, and the forecast has the stage empty for 230 seconds while Bea dresses. Finale is then at 1770, which is 49 seconds later than just waiting for Ava. Approving every proposal gave the swap, an announcement of 120 seconds, the swap's undoing and an announcement of 61, and going on without her was never proposed. The swap is also proposed if she's expected at 1890, but not at 1660 or 1891.

README.md says that a swap that "puts off a missing child's dance" always helps, but this one leaves her dance in its place. The last test in tests/proposing_for_absentees.tests expects a swap of this kind. One was proposed in 1 of the 1,000 recitals.

### Bug 2: while the stage waits out a child's minimum, the only helper stands idle, and a later dance is late for want of her

**Input.** The order is Opening (Ava, in a leotard), Tap (Ava and Cal, in tails), Swans (Cal, in a tutu), Solo (Bea, in a gown). All are pinned, and last 150 seconds. A leotard and tails take 60 seconds with no helper. A tutu takes 60 with a helper, and a gown 200 with one. Pat is the only helper. Ava's minimum is 240, and the others' are 60.
1. At 0, Pat checks in, and so do Ava and Cal, each dressed for their first dance. The show opens at 1000.
2. At 1150, Opening is reported ended, and Bea checks in, in no costume. Tap is forecast for 1390, when Ava's minimum is up.
3. There's a tick each second, each change and ending is reported when it's due, and no proposal is approved.

**The right answer.** Pat dresses Bea from 1150 to 1350, and Solo goes on at 1750. NOTES.md says that a child is called to dress as soon as she's free, and that a helper is kept back if a quick change "would otherwise lack one at the last moment that it could begin". Cal's is the only such change, and by the library's own forecast it can't begin until 1540. A `hold` and a `go`, both at 1150, give just that answer, and Cal loses nothing.

**What it did.** Pat had no call from 1150 to 1540, and Bea had none until 1600. Solo went on at 1800, after 50 seconds of empty stage. Approving the proposed announcements hides this for a gown of 200 seconds. With a gown of 280 it doesn't: Solo could still go on at 1750, but goes on at 1880, or at 1885 if every proposal is approved.

### For the owner to decide

README.md and NOTES.md allow each of these, or don't rule it out, but each could hurt. The numbers follow on from the first review's.

8. **Should a late child five dances away stop a swap that's needed now?** Tap is next, and will wait 120 seconds for a change. Swapping it with Jig ends that wait, and is proposed. Ava, whose solo is forecast for 1870, is then reported as expected at 1900. The swap gives way to an announcement of 120 seconds, since the time saved would be spent waiting for her. But her wait is later mended by a swap of its own. Approving everything ends the show at 2320. If nobody reports her time, and she comes at 1900 all the same, it ends at 2200, with no gap.
9. **Should a helper be kept for a child who's about to arrive, or be called off a change that can wait?** Ava is expected at 1030, and needs the only helper for 100 seconds before her dance at 1150. Bea checks in at 1029, and gets that helper for 300 seconds, for a dance after the intermission. Ava comes on time, and the stage waits 279 seconds.
10. **Should a proposed cut still be accepted once the child has walked in?** Cutting Solo is proposed at 1270, Ava checks in at 1271, and the approval lands at 1272. Solo is cut and her call to dress is dropped, with no warning. A swap is checked again when it's approved, but a cut isn't. It can be restored, if someone notices.
11. **Should a cut that's restored at once cost a child her costume?** Ava is lined up in a tutu that takes 200 seconds, ten seconds before Swans, and has a later dance in tails. Swans is cut by mistake, and restored in the same second. She's called to put the tutu on again, and the stage is to wait 190 seconds, unless someone reports her dressed.
12. **Should a child who was never on stage block a swap?** Ava is excused for the evening, and Opening goes on without her. Tap is then to wait 240 seconds for another child. Bringing Jig forward would end that wait, but it's refused with `too_little_changing_time`, for Ava's change from Opening to Jig. The refusal names nobody, and can't be overridden.
13. **Should a late report of a missing child take her off the stage?** Ava goes on at 1000 and dances until 1150. A report that she's missing lands at 1005, and is put right by a check-in at 1010. She's called to change in the middle of her dance, and her 240 seconds count from 1005. She's sent on again at 1300, having had 150.
