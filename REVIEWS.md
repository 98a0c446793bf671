# Reviews

## 2027-01-07, of b416d67 (withdrawing a drawing)

One small bug, which is older than withdrawals. I found none in withdrawals themselves.

Below, a figure of 100 has crown (0, 0), chin (0, 100), left (0, 50) and right (100, 50), and other
figures differ only in right's x. A and B are `prints` references, which are figures of 100 and 80,
and test `head_width` with a tolerance of 3. "A 120" is a drawing of A that's a figure of 120.

### Bug: a mirrored drawing of a wide reference is refused as upside down
- **Input:** Anna hands in A 120 and A 110, and Tina confirms `head_width` `too_large`. Anna hands
  in A mirrored left to right: crown (100, 0), chin (100, 100), left (100, 50), right (0, 50).
- **Right answer:** 201, with an error of 0 in `head_width`, and the fault cleared. The owner settled
  that "a drawing that's mirrored or far off is still judged on each proportion by itself"
  (NOTES.md). NOTES.md refuses one "if only turning it upside down would fit it", but this one's
  crown is where it belongs.
- **What it did:** 422 `no_resemblance`, "is it upside down?". Nothing is kept, and the fault stays
  open. The same steps with B, mirrored alike, give 201 and clear the fault. And A with its crown and
  chin swapped, which is upside down, gives 201 and clears it too.

### For the owner to decide
Each of these follows the ticket or NOTES.md, but could hurt someone. The worst comes first.
1. **A wrong plate can clear a fault for good.** After A 120, A 110 and a confirmed fault, Anna hands
   in a figure of 121 against a reference that's a figure of 120. It clears the fault, and withdrawing
   it gets 409 `drawing_in_use`. Likewise, once a fault is confirmed from A 120 and a mistaken B 101,
   that drawing can't be withdrawn, and A 101 is a repeat for ever.
2. **One sheet can earn two promotions.** With no `prints` syllabus, Anna is promoted on A 101 alone.
   The promotion names no drawing, so Tina can withdraw it. The same sheet then passes a `casts`
   reference that's a figure of 102, and Anna is promoted to `life` on it.
3. **An approval outlasts the only drawing that it judged.** Otto approves on A 101, and then
   withdraws it. Anna hands in A 102, and Tina's approval promotes her, with Otto on the panel,
   though he approved nothing that still counts.
4. **An overcome fault can come back with nothing drawn since.** Anna hands in A 120 and A 110, the
   fault is confirmed, and she hands in A 115, A 112 and A 101, which clears it. Tina withdraws 3 and
   4, and Anna hands them in again. The fault is listed as recurring, and is confirmed with `evidence`
   [6, 7]. So a returning sheet is too old to clear a fault, but new enough to show one. This belongs
   with NOTES.md's open question.
5. **A sheet that's resized and rounded is new against another reference.** B 120, and then A 120 at a
   third of its size, to six places, are confirmed as a recurring fault. And B 101, withdrawn before a
   fault was confirmed, clears it when it comes back as A 101 at a third of its size.
6. **A director can't be replaced.** After a restart with a new `DIRECTOR_NAME`, the old director
   still reads students' records, and no route removes them.

### What I tried
All of it was in the built server, and gave the right answer except as above.
- 80 random histories of 250 steps against a model of my own, with withdrawals, faults, syllabuses,
  waivers, dismissals, promotions and kills. Half began on data saved by the version before
  withdrawals.
- Strangers, classmates, and a dismissed instructor who's then enrolled. Repeated idempotency keys,
  across a restart and a dismissal. Another student's cursor. Odd numbers, reasons, names and JSON.
- 60 races of withdrawals with a confirmation, an approval and the same sheet. Ten kills under load
  lost none of 1,622 acknowledged withdrawals.
- A second server on the same folder is refused, and so is a store that was cut short after a clean
  stop. One that's cut short after a kill starts without the lost writes, and logs only a torn end.
- The fit against floating point, for 150 figures of up to 200 landmarks in shuffled order.
- Size: test/largest.py, test/withdrawals.py, two promotions with the largest syllabus and waivers,
  and readiness for 400 students with 400 drawings each (0.1 s). README.md's example runs as written.
