# Reviews

## 2027-01-09, at 15fd26a
**No bug found.**

### What I tried
All of it was on the built server, over real sockets.
- 30,000 random searches with a step, checked with exact fractions: the first try, allowed inputs, `closest` and `settled`. Every formula that never turns or fails got its answer if it had one, in at most 102 evaluations.
- 30,000 roundings against Python's decimals, with halves and the floats beside them. 5,000 searches with and without `decimals` had the same earlier tries and the same diagnoses.
- About 50 families of formula with a known answer, such as loans, tiers, poles and partial domains, with limits up to 1e308. The misses are described below.
- Odd numbers and lines: `-0`, `5e-324`, 1,900 digits, spellings of `nan` and `inf`, CRLF, bad UTF-8, and 2,048 and 2,049 bytes.
- A stranger's ticket, a repeated result, nesting on a full connection, 200 callers nesting at once, a bad line or a half-close with 1,000 searches open, a shutdown and restart, ten silent minutes, slow/quotas.py, and README.md's Python caller.

### For the owner to decide
README.md or NOTES.md allows each of these, but each could hurt a user.
1. **`between_steps` can hide an exact answer.** `target=2 start=1 low=0 high=100 step=1`, with `11 / (x - 4.5)`, stops at the pole after 6 evaluations, with `between_steps from=4 … to=5`. But 10 gives exactly 2, and the search gets there with no step. The ticket on steps asked for this stop.
2. **One error can settle the wrong answer.** README.md's loan gives `input=109 settled=yes`, and not 42, if the formula fails at 108 alone. A separate run is missed too: from 90, with answers at 10 to 20 and from 80 on, `prefer=lowest` settles on 80. The same ticket allows both.
3. **An answer can be missed** on a narrow stretch among errors or flat ground, among several jumps or poles, or at the very edge of a formula's domain. `target=15 start=161 low=0 high=10000`, with `x` between 10 and 19 and errors elsewhere, ends in `all_errors`. `target=0 start=0 low=0 high=1e6`, with `sqrt(x - 1060)`, ends in `no_crossing closest=1060.000000000003`, and needs 201 evaluations.
4. **A result that's resent on a new connection can make a false answer.** After a reconnect, `seek a target=0 start=7 low=0 high=9` gets ticket 1 again. The old connection's `value a 1 0`, which was for the input 1, then gets `found a input=7`.
5. **One bad result ends every search on its connection.** `value s1 2 #DIV/0!`, which a spreadsheet could easily send, ended 999 searches with `bad_line`.
6. **Stopping during the rounded try loses the answer.** `seek a target=0 start=1.005 low=0 high=9 decimals=2`, the result 0, and then `cancel a` get `failed a canceled`. With no `decimals`, the answer would already have come. This is NOTES.md's open question.
7. **`decimals` often does nothing at the default tolerance.** `target=0 start=10 low=0 high=100 decimals=2`, with `(x - 4) * 700 - 6000`, gives `input=12.571428571428571` and `rounded=no`.

Two more are as the owner has already settled them. With `STET_MEMORY=64M`, one large caller got five later large ones reset with no endings, though a small one survived. And a caller with 1,000 long names that answered a try every five seconds was reset after ten minutes.

## 2027-01-09, at b8235c4
**Two bugs, both answers that a search misses.** Neither gives a false answer, and `no_crossing` is true of the inputs that were tried. README.md doesn't promise an answer for every formula. I count these since the formulas are ordinary, and almost the same call is solved quickly. They're narrower cases of gap 3 above.

### Bugs
1. **An answer is missed between flat ground and errors, but only if the errors are at the higher inputs.**
   - Input: `seek a target=300 start=1 low=0 high=10000`, with overtime pay, which is `30 * max(0, x - 40)` up to 60 hours, and an error above 60.
   - Right answer: `input=50 value=300`. From the low limit to 60, the formula is continuous, never falls and never fails, and both the start and the answer are in that range. SPEC.md says that a search copes with errors, and this is none of the misses that README.md lists.
   - What it did: `failed a no_crossing closest=0 value=0 evaluations=200`. It tried nothing between 36.99 and 62.22. The mirror image, `start=-1 low=-10000 high=0` with `-x` for `x`, finds -50 in 25 evaluations.
   - A tax fails in the same way: `target=3000 start=1 low=0 high=1e7`, with `0.2 * max(0, x - 12570)` up to 50,270 and an error above, misses 27,570. Of 240 such calls on pay and tax, 34 found no answer, and so did 28 with `step=0.01`. Every mirror image found its answer, and so did every call with `evaluations=1000`.
2. **A search stalls just short of the answer when the formula rounds its input and only touches the target.**
   - Input: `seek a target=0 start=1 low=0 high=10000 evaluations=1000`, with the check cell `abs(round(x, 2) - 19.99)`.
   - Right answer: any input that rounds to 19.99, which gives exactly 0. The formula never fails, has one valley, and leads down to it from both limits. With no `round`, it's found in 69 evaluations. README.md's "an answer among several jumps" could be stretched to cover this, but these jumps are a cent each, and none crosses the target.
   - What it did: `failed a no_crossing closest=19.975191386204322 value=0.00999999999999801 evaluations=1000`. It had that closest result within 200 evaluations, and in all 1,000 it tried nothing between 19.978 and 20.19.
   - `step=0.01` solves that one, but a step doesn't always help. `target=0 start=100 low=0 high=1e6 step=1 evaluations=1000`, with boxes of twelve as `abs(ceil(x / 12) - 68)`, ends in `no_crossing closest=793 value=1`, though 805 to 816 are all answers.

### What I tried
All of it was on the built server, over real sockets, and nothing else went wrong but the two gaps below.
- 24,000 searches built from a known answer, with holes of errors, rounded payments, discounts, rates of return, dates and `tolerance=0`. Then several thousand beside their mirror images, with flat ground, stairs and tiny starts.
- Endings after a bad line, a long line or a half-close, with replies unread and requests still arriving. A shutdown with 5,000 nested callers, SIGINT, and a server that was paused for 12 seconds.
- Three million pipelined pings, and the noisiest searches, beside a light caller, who waited at most 20 ms. Memory stayed at 3 MB through 1.35 million searches and 3,000 resets.
- Lines sent a byte at a time, names that look like cells or HTTP, a parent's ticket used for its child, the largest and smallest steps, and `--listen` with IPv6, a bad port or one in use.

### For the owner to decide
1. **`between_steps` hides exact answers in a plain bulk discount,** and not just at a pole. With one price break and `step=1`, 88 of 1,000 calls that had an exact answer ended that way. `target=720 start=0 low=0 high=1e6 step=1`, with `10 * x` below 80 and `7 * x` from 80 on, ends in `between_steps from=102 … to=103`, though 72 is exact.
2. **A start that's almost zero can lose an easy answer.** `target=0 start=1e-99 low=0 high=1e6`, with `-(x - 12) * (x - 48)`, ends in `no_crossing closest=0 value=-576`. Starts of 0, 1e-50 and 5.55e-17 all work, so a real cell is unlikely to meet this.
