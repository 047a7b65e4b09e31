# Reviews

## 2027-01-08, at b01f8b9

One bug was found. It and the cases below were all seen through the C interface.

### What was tried
- The ticket's cases, a restore made twice, and restores with negative and huge ids.
- 8,000 random evenings with late and missing children, holds, swaps, cuts and restores. Every one finished, every restore went where it should, no accepted swap was proposed again, and every proposal that was approved at once was accepted. About 17,000 forecasts were played out second by second, and all came true.
- 200 of those evenings under the address sanitizer, with the recital freed straight after `Show_new`.
- An empty recital, and the largest times and lengths.
- Size: a proposal took under 0.05 seconds for 2,000 children in 300 dances, and 0.14 for 10,000 dances. A cut and a restore among a million took 0.1. Swaps and proposals weren't run for a million.
- The README's build commands and demo, and test/hosts.sh.

### Bug: approving an announcement gives away the helper who was kept for a quick change

**Input.** The order is Opening (Ava, in a leotard), Swans (Ava, in a tutu), Solo (Bea, in a tutu). All are pinned, and last 150 seconds. A leotard takes 60 seconds with no helper, and a tutu 100 with one. Pat is the only helper, and both minimums are 60.
1. At 0, Pat checks in, and so does Ava, in her leotard. The show opens at 1000.
2. At 1140, Bea checks in, in no costume. She has no call, since Pat is kept for Ava. Swans is forecast for 1250, and an announcement of 100 seconds is proposed to cover Ava's change.
3. At 1140, that's approved. Opening is reported ended at 1150, and each change is reported when it's due.

**The right answer.** Pat is still kept, and dresses Ava from 1150 to 1250. Swans goes on at 1250, as the announcement ends. NOTES.md says that "a free helper is kept back if a quick change for an earlier dance would otherwise lack one at the last moment that it could begin", and that an approved announcement counts as changing time. That moment is 1150. Bea loses nothing, since she can dress from 1250 to 1350 for Solo at 1400. All of that is what happens if the proposal is ignored.

**What it did.** On the approval, it called Pat to dress Bea until 1240. Ava came off at 1150, and had no call until 1240. The announcement ended at 1250, a second one of 90 seconds was proposed, and Swans went on at 1340. So taking the library's advice made the gap 190 seconds, where ignoring it left 100.

In 300 simulated recitals of 40 children, 30 dances and three helpers, with nobody late, approving a proposed announcement put its dance off beyond that announcement in two, by up to 32 seconds.

### For the owner to decide

README.md or NOTES.md allows each of these, but each could hurt.

1. **Should a child whom a restore sends back to change keep her time, as she does after a swap?** Ava needs 240 seconds, and is in her tutu. At 1070 Tap is restored, due on at 1450, and she's called to put on tails. At 1080 another child goes missing, and the library proposes bringing Tap forward to 1150, and accepts that. Ava is left 80 seconds. Had a swap sent her back, that same swap would be refused. NOTES.md treats a cut as it does a restore.
2. **Should a child who has just arrived keep her time to dress?** Ava is expected at 1141, and her costume takes 200 seconds. At 1140 the stage manager's swap to put her on at 1150 is refused with `not_in_time`. If she checks in first, at 1140 and in no costume, it's accepted, and the stage is to wait 190 seconds. Undoing it is then proposed.
3. **Should a late child get a group dance that went on without her?** Its restore is refused with `not_cut`, so she still goes home without it. This is the open question in NOTES.md.
4. **Should a restore be met at once with a proposal to cut it again?** The show ends at 1600, and Solo is restored at 1720, before Ava has checked in or been reported as expected. Cutting Solo is proposed in that second.
5. **Should there be a deadline when no helper is here?** A pinned dance needed one for a single child, and none came. Approving every proposal gave 60 announcements in an hour, and nothing else was ever proposed.
6. **Should a stale report undress a child?** Ava is lined up in tails, ten seconds before her dance. A report then says that she's dressed in her earlier costume. It's believed, so she's sent to put on tails again, and the stage is to wait 50 seconds.
7. **Should an announcement be proposed if it lets an excuse lapse?** Ava is excused from the next dance, and expected at 1160. It would go on at 1155, after a wait of five seconds, so an announcement of 15 is proposed. Once that's approved, she arrives during it, and the dance is forecast for 1250, when she's dressed. The proposal gives no sign of that.
