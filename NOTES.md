# Notes

## Open questions about the spec
- Does "limits" mean the range of inputs or the amount of work? Both are taken: a call gives a lowest and a highest input, and may give a count of evaluations.
- Is the tolerance on the result or on the input? It's taken to be on the result, as an absolute amount, since a tolerance on the input would let a jump count.
- When should a search stop looking? A formula can meet its target between any two inputs, so a search with no answer uses all its evaluations before it gives a diagnosis. A caller that wants a quicker no asks for fewer.
- Should callers have a share of memory? One connection may use about 500 MB, and nothing limits their sum, so a few large ones can get another reset with no diagnosis. The alternative is to refuse new searches as `busy` well before that, which turns away some that would have fit.
- Should a caller that's still answering ever be cut off for reading slowly? It is if about 1 MB of replies is backed up, as with 1,000 searches and very long names, and it reads less than about 360 KB in ten minutes. With no limit, a caller that has hung would keep its connection for good.

## Rules that must always hold
1. An answer is an input that I evaluated for that search, and the result that I gave was within my tolerance. A jump across the target is never an answer.
2. I'm never asked to evaluate an input outside my limits.
3. I'm never asked for more evaluations than I allowed.
4. A search that I start during an evaluation never waits for another search to end.
5. Every search ends once, with an answer or a true diagnosis.
6. A late or repeated result is never taken for the result of another evaluation.

## Other rules
- If several inputs meet the target, the answer is the first that's found, which may not be the nearest to the start.
- If there are several crossings, a diagnosis describes the one whose result came nearest the target.
- The tolerance is tested in 64-bit floats, as `abs(value - target) <= tolerance`. Results on opposite sides of the target are compared for nearness in the same way, and those on one side exactly. In a tie, a diagnosis takes the lowest input.
- Tickets start again on each connection, so a result that's owed to a lost connection mustn't be sent on a new one.
- One evaluation has no time limit. A search stays open as long as its connection does.
- A line that isn't a request closes the connection. That includes an empty line, an unknown or repeated term, and a name that has an empty part or is too long, even if it's a nested search's.
- A shutdown ends open searches at once, and doesn't wait for them to finish. Requests that it hasn't handled by then get no reply. A caller that has stopped reading delays it by at most four seconds, and may find its last line cut off.
- A last line with no newline isn't a request, since it may have been cut off.
- No diagnosis can be sent if the connection is reset, or is ended because the caller has stopped reading or the server is out of memory.
- A caller may send about 2 MB of requests ahead of the replies that it has read. While replies are backed up, it's disconnected if it reads nothing for ten minutes, whatever it sends. Its system may report reading only every 360 KB or so.
