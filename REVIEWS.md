# Reviews

## 2027-01-07, of 7f51a01 (where the review below didn't look)

One very small bug, in retrying a write to an account. The code is the same as in the review below,
so its bug and its questions are still open. Figures, A and "A 120" mean what they do there.

### Bug: a retried join or change of password is refused, though it worked
- **Input:** `POST /join` with the name `carla`, a password and `idempotency-key: k1`, sent twice, as
  when the first reply is lost. Likewise Bruno's `POST /password`, twice with one token and one key.
- **Right answer:** 200 both times. README.md says, with no exception, "A write that repeats an
  `idempotency-key` header gets the first reply."
- **What it did:** the second join got 409 `taken`, as if someone else had the name. The second change
  got 401 `bad_key`, which doesn't tell Bruno that his password has changed. Nothing is lost, since
  each can log in with the password that they sent. It may be README.md that should change.

### For the owner to decide
Each of these follows NOTES.md, but could hurt someone. The worst comes first.
1. **A print still clears a fault that's been shown on casts,** if it was first confirmed on prints.
   Anna hands in A 120 and A 110, the fault is confirmed, and she's promoted with it open. She draws
   three casts that are 30%, 24% and 20% too wide. Tina can't confirm those (409 `not_recurring`).
   Anna hands in the print A 101, and the fault is overcome, with nothing open or recurring. The casts
   can never be evidence now, and her promotion to `life` records no open fault.
2. **A student can pass a plate without drawing it.** Anna hands in a made-up guess at a reference of
   12 landmarks, with an overall error of 30.1. She subtracts the reply's `offsets` from it, and hands
   that in. Its overall error is 0.01, and it passes an exercise whose `max_error` is 0.1.
3. **A sheet that's resized and rounded is new against the same reference too.** README.md and the
   review below give this gap only for another reference. A 120, and then A 120 at a third of its size
   to two places (chin's y 33.33, right's x 40, left's and right's y 16.67), are confirmed as a
   recurring fault. An A 101 from before a fault was confirmed clears it when it comes back that way.
   Of 60 drawings of 12 landmarks that I converted from points to millimetres, to two places, 55
   passed as new. So this can happen by accident.
4. **A forgotten password strands a record.** Anna, at `casts`, can't get back in, and the director
   can't help. A new account starts at `prints` with no drawings or faults, and the old one can't be
   removed from the list of students.
5. **A mistyped reference leaves a false fault for good.** Tina enters a figure of 80 for a plate that
   is one of 100. Anna's good drawings of 100 and 101 are confirmed as too wide. Withdrawing one then
   gets 409 `drawing_in_use`, no route takes back a fault, and the reference can't be retired.
6. **Whoever joins first under a name gets what's given to it.** A stranger joins as `ugo`, the director
   appoints `Ugo`, and the stranger reads Anna's dossier. The only warning is the real Ugo's 409
   `taken`. `otto` with a Cyrillic first letter is a separate account that looks the same on a panel.
7. **A sheet that's on its side is refused one way, and clears a fault the other.** This belongs with
   the bug below. Crown (100, 0), chin (0, 0), left (50, 0) and right (49, 100), against A, gets 422
   `no_resemblance`. Turned the other way, it gets 201 and an overall error of 55.9, and clears an
   open `head_width` fault.
8. **A student with 2,000 drawings is stuck for good,** even if 1,999 are repeats, as from a client
   that retries with no key. Withdrawing makes no room, so they can't draw at their next stage.
9. **`/healthz` says `ok` while no write can be saved,** as after the data folder is removed.

### What I tried
All of it was in the built server, and gave the right answer except as above.
- Accounts: names with accents, spaces and other alphabets, logging out, changing a password, old
  tokens after a kill, one key from two people, and `DIRECTOR_NAME` set to a name that's taken.
- Coordinates with exponents, extra zeros or a repeated name, errors at the largest measurable size,
  odd paths and queries, paging through 1,003 references, and retrying writes with large replies.
  The largest syllabus fits the 64 KiB body when it's indented by 4, and gets 413 at 8.
- Data from the first version (77d5f97), opened directly and by way of 08d50ad and 524f9ae, after a
  stop and after a kill. Two older versions refuse to start rather than drop a withdrawal.
- A file that can't grow, full memory, a flipped byte, a data folder behind a link, and one that's
  replaced or removed while in use. No write was acknowledged that it couldn't keep.
- 240 races: appointing against enrolling, a waiver against a new syllabus, an approval against a
  dismissal or a change of teacher, and one key four times. 2,061 dossiers, read while a record grew
  from 1,200 to nearly 2,000 drawings of 200 landmarks, were each consistent, and took at most 0.22 s.

## 2027-01-07, of b416d67 (withdrawing a drawing)

One small bug, which is older than withdrawals. I found none in withdrawals themselves.

Below, a figure of 100 has crown (0, 0), chin (0, 100), left (0, 50) and right (100, 50), and other
figures differ only in right's x. A and B are `prints` references, which are figures of 100 and 80,
and test `head_width` with a tolerance of 3. "A 120" is a drawing of A that's a figure of 120.

### Bug: a mirrored drawing of a wide reference is refused as upside down
- **Input:** Anna hands in A 120 and A 110, and Tina confirms `head_width` `too_large`. Anna hands
  in A mirrored left to right: crown (100, 0), chin (100, 100), left (100, 50), right (0, 50).
- **Right answer:** 201, with an error of 0 in `head_width`, and the fault cleared. The owner settled
  that "a drawing that's mirrored or far off is still judged on each proportion by itself"
  (NOTES.md). NOTES.md refuses one "if only turning it upside down would fit it", but this one's
  crown is where it belongs.
- **What it did:** 422 `no_resemblance`, "is it upside down?". Nothing is kept, and the fault stays
  open. The same steps with B, mirrored alike, give 201 and clear the fault. And A with its crown and
  chin swapped, which is upside down, gives 201 and clears it too.

### For the owner to decide
Each of these follows the ticket or NOTES.md, but could hurt someone. The worst comes first.
1. **A wrong plate can clear a fault for good.** After A 120, A 110 and a confirmed fault, Anna hands
   in a figure of 121 against a reference that's a figure of 120. It clears the fault, and withdrawing
   it gets 409 `drawing_in_use`. Likewise, once a fault is confirmed from A 120 and a mistaken B 101,
   that drawing can't be withdrawn, and A 101 is a repeat for ever.
2. **One sheet can earn two promotions.** With no `prints` syllabus, Anna is promoted on A 101 alone.
   The promotion names no drawing, so Tina can withdraw it. The same sheet then passes a `casts`
   reference that's a figure of 102, and Anna is promoted to `life` on it.
3. **An approval outlasts the only drawing that it judged.** Otto approves on A 101, and then
   withdraws it. Anna hands in A 102, and Tina's approval promotes her, with Otto on the panel,
   though he approved nothing that still counts.
4. **An overcome fault can come back with nothing drawn since.** Anna hands in A 120 and A 110, the
   fault is confirmed, and she hands in A 115, A 112 and A 101, which clears it. Tina withdraws 3 and
   4, and Anna hands them in again. The fault is listed as recurring, and is confirmed with `evidence`
   [6, 7]. So a returning sheet is too old to clear a fault, but new enough to show one. This belongs
   with NOTES.md's open question.
5. **A sheet that's resized and rounded is new against another reference.** B 120, and then A 120 at a
   third of its size, to six places, are confirmed as a recurring fault. And B 101, withdrawn before a
   fault was confirmed, clears it when it comes back as A 101 at a third of its size.
6. **A director can't be replaced.** After a restart with a new `DIRECTOR_NAME`, the old director
   still reads students' records, and no route removes them.

### What I tried
All of it was in the built server, and gave the right answer except as above.
- 80 random histories of 250 steps against a model of my own, with withdrawals, faults, syllabuses,
  waivers, dismissals, promotions and kills. Half began on data saved by the version before
  withdrawals.
- Strangers, classmates, and a dismissed instructor who's then enrolled. Repeated idempotency keys,
  across a restart and a dismissal. Another student's cursor. Odd numbers, reasons, names and JSON.
- 60 races of withdrawals with a confirmation, an approval and the same sheet. Ten kills under load
  lost none of 1,622 acknowledged withdrawals.
- A second server on the same folder is refused, and so is a store that was cut short after a clean
  stop. One that's cut short after a kill starts without the lost writes, and logs only a torn end.
- The fit against floating point, for 150 figures of up to 200 landmarks in shuffled order.
- Size: test/largest.py, test/withdrawals.py, two promotions with the largest syllabus and waivers,
  and readiness for 400 students with 400 drawings each (0.1 s). README.md's example runs as written.
