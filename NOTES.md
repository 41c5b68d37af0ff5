# Notes
"I" is the caller.

## Rules that must always hold
1. An answer is an input that I evaluated for that search, and the result that I gave was a number within my tolerance. A jump across the target is never an answer.
2. I'm never asked to evaluate an input outside my limits, or for more evaluations than I allowed. With a step, I'm only ever asked to evaluate allowed inputs, and none twice.
3. A search that I start during an evaluation never waits for another search to end.
4. Every search ends once, with an answer or a true diagnosis. `between_steps` and `settled=yes` are true of the results that I gave.
5. A result affects only its own search and those nested in it, even if it isn't a number. A late or repeated one is never taken for the result of another evaluation, whichever connection I send it on. README.md gives the chance that's left.
6. With `rounded=yes`, the input has at most the decimal places that I asked for.
7. Asking for `decimals` never turns an answer into a diagnosis, or changes a diagnosis. This is about the diagnoses that come from my results, and not about a search that's stopped.

## Other rules
These are the ones that neither SPEC.md nor README.md gives.

### Searches
- If several inputs meet the target and there's no `prefer`, the answer is the first that's found, which may not be the nearest to the start.
- The tolerance is an absolute amount of the result, and is tested in 64-bit floats, as `abs(value - target) <= tolerance`. Results on opposite sides of the target are compared for nearness in the same way, and those on one side exactly.
- If one result completes two crossings between neighboring allowed inputs, `between_steps` describes the one whose result came nearest the target.
- A multiple of the step is rounded to a float before it's compared with the limits, so `high=0.3 step=0.1` allows 0.3. A step that's larger than both limits' sizes is fine, and allows at most zero.
- No evaluation is held back for the try of a rounded input. If that input won't do, no other rounded input is tried.
- One evaluation has no time limit. A search stays open as long as its connection does.

### Connections
- These aren't requests, so they close the connection: an empty line, an unknown or repeated term, and a name that has an empty part or is too long, even if it's a nested search's. Nor is a result whose ticket isn't a 64-bit whole number with white space or the line's end after it.
- A last line with no newline isn't a request, since it may have been cut off.
- A shutdown ends open searches at once, and doesn't wait for them to finish. Requests that it hasn't handled by then get no reply. A caller that has stopped reading delays it by at most four seconds, and may find its last line cut off.
- No diagnosis can be sent if the connection is reset, or is ended because the caller has stopped reading.
