# Notes

## Open questions about the spec
None.

## Rules that must always hold
1. An answer is an input that I evaluated for that search, and the result that I gave was within my tolerance. A jump across the target is never an answer.
2. I'm never asked to evaluate an input outside my limits. With a step, I'm only ever asked to evaluate allowed inputs, and none twice.
3. I'm never asked for more evaluations than I allowed.
4. A search that I start during an evaluation never waits for another search to end.
5. Every search ends once, with an answer or a true diagnosis. `between_steps` and `settled=yes` are true of the results that I gave.
6. A late or repeated result is never taken for the result of another evaluation, whichever connection I send it on. README.md gives the chance that's left.
7. With `rounded=yes`, the input has at most the decimal places that I asked for.
8. Asking for `decimals` never turns an answer into a diagnosis, or changes a diagnosis. This is about the diagnoses that come from my results: a search that's stopped during the try of its rounded input gives no answer.
9. A result that isn't a number is never an answer, and affects only its own search and those nested in it.

## Other rules
- A search with no answer uses all its evaluations, unless it has tried every allowed input or ends in `between_steps`. A caller that wants a quicker no asks for fewer.
- If several inputs meet the target, the answer is the first that's found, which may not be the nearest to the start. With `prefer`, it's the lowest or highest that's found.
- Rules 1 to 3 hold for a rounded answer too. So if rounding changes the input, I'm asked to evaluate the rounded one, and that counts as an evaluation. The answer is given in full if that result is an error or outside my tolerance, or if the rounded input is outside my limits, has already been tried, or has no evaluation left for it. No evaluation is held back for it, and no other rounded input is tried.
- If there are several crossings, a diagnosis describes the one whose result came nearest the target. But a crossing between neighboring allowed inputs comes before any other, and if one result completes two of those, the same rule chooses between them.
- With a step, the default 200 evaluations are enough for a formula that never fails, and either never falls or never rises, whatever the limits. The search finds an answer if any allowed input is one, and settles it if asked.
- A multiple of the step is rounded to a float before it's compared with the limits, so `high=0.3 step=0.1` allows 0.3. A step that's larger than both limits' sizes is fine, and allows at most zero.
- The tolerance is an absolute amount of the result, and is tested in 64-bit floats, as `abs(value - target) <= tolerance`. Results on opposite sides of the target are compared for nearness in the same way, and those on one side exactly. In a tie, a diagnosis takes the lowest input.
- One evaluation has no time limit. A search stays open as long as its connection does.
- A line that isn't a request closes the connection. That includes an empty line, an unknown or repeated term, and a name that has an empty part or is too long, even if it's a nested search's. It also includes a result whose ticket isn't a 64-bit whole number with white space or the line's end after it.
- A shutdown ends open searches at once, and doesn't wait for them to finish. Requests that it hasn't handled by then get no reply. A caller that has stopped reading delays it by at most four seconds, and may find its last line cut off.
- A last line with no newline isn't a request, since it may have been cut off.
- No diagnosis can be sent if the connection is reset, or is ended because the caller has stopped reading or the server is out of memory.
- Callers have no share of memory. One connection may use about 500 MB, and nothing limits their sum, so a few large ones can get another reset.
- A caller may send about 2 MB of requests ahead of the replies that it has read. While replies are backed up, it's disconnected if it reads nothing for ten minutes, whatever it sends. Its system may report reading only every 360 KB or so, so one that reads less than that in ten minutes is cut off too, even if it's still answering.
