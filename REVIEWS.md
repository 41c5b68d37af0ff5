# Reviews

## 2027-01-09, at 15fd26a
**No bug found.**

### What I tried
All of it was on the built server, over real sockets.
- 30,000 random searches with a step, checked with exact fractions: the first try, allowed inputs, `closest` and `settled`. Every formula that never turns or fails got its answer if it had one, in at most 102 evaluations.
- 30,000 roundings against Python's decimals, with halves and the floats beside them. 5,000 searches with and without `decimals` had the same earlier tries and the same diagnoses.
- About 50 families of formula with a known answer, such as loans, tiers, poles and partial domains, with limits up to 1e308. The misses are described below.
- Odd numbers and lines: `-0`, `5e-324`, 1,900 digits, spellings of `nan` and `inf`, CRLF, bad UTF-8, and 2,048 and 2,049 bytes.
- A stranger's ticket, a repeated result, nesting on a full connection, 200 callers nesting at once, a bad line or a half-close with 1,000 searches open, a shutdown and restart, ten silent minutes, slow/quotas.py, and README.md's Python caller.

### For the owner to decide
README.md or NOTES.md allows each of these, but each could hurt a user.
1. **`between_steps` can hide an exact answer.** `target=2 start=1 low=0 high=100 step=1`, with `11 / (x - 4.5)`, stops at the pole after 6 evaluations, with `between_steps from=4 … to=5`. But 10 gives exactly 2, and the search gets there with no step. The ticket on steps asked for this stop.
2. **One error can settle the wrong answer.** README.md's loan gives `input=109 settled=yes`, and not 42, if the formula fails at 108 alone. A separate run is missed too: from 90, with answers at 10 to 20 and from 80 on, `prefer=lowest` settles on 80. The same ticket allows both.
3. **An answer can be missed** on a narrow stretch among errors or flat ground, among several jumps or poles, or at the very edge of a formula's domain. `target=15 start=161 low=0 high=10000`, with `x` between 10 and 19 and errors elsewhere, ends in `all_errors`. `target=0 start=0 low=0 high=1e6`, with `sqrt(x - 1060)`, ends in `no_crossing closest=1060.000000000003`, and needs 201 evaluations.
4. **A result that's resent on a new connection can make a false answer.** After a reconnect, `seek a target=0 start=7 low=0 high=9` gets ticket 1 again. The old connection's `value a 1 0`, which was for the input 1, then gets `found a input=7`.
5. **One bad result ends every search on its connection.** `value s1 2 #DIV/0!`, which a spreadsheet could easily send, ended 999 searches with `bad_line`.
6. **Stopping during the rounded try loses the answer.** `seek a target=0 start=1.005 low=0 high=9 decimals=2`, the result 0, and then `cancel a` get `failed a canceled`. With no `decimals`, the answer would already have come. This is NOTES.md's open question.
7. **`decimals` often does nothing at the default tolerance.** `target=0 start=10 low=0 high=100 decimals=2`, with `(x - 4) * 700 - 6000`, gives `input=12.571428571428571` and `rounded=no`.

Two more are as the owner has already settled them. With `STET_MEMORY=64M`, one large caller got five later large ones reset with no endings, though a small one survived. And a caller with 1,000 long names that answered a try every five seconds was reset after ten minutes.
