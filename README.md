# Goal seek by callback

A TCP server that finds the input that gives a wanted result, such as the price that breaks even. The formula stays with the caller: the server sends inputs to try, and the caller sends back their results.

A search widens from its start until it traps a crossing of the target, and then closes in. It steps around errors, and looks elsewhere if a crossing turns out to be a jump. If widening traps nothing, it explores between the inputs that it has tried. It ends with an answer or a diagnosis.

    stet release
    out/main --listen 127.0.0.1:9000

There's no sign-in or encryption, so listen only where your own callers can reach it. Nothing is saved, and connections share nothing.

## An example
`>` is the caller, whose formula is `(price - 4) * 800 - 6000`, and `<` is the server.

    > seek price target=0 start=10 low=0 high=100
    < try price 1 10
    > value price 1 -1200
    < try price 2 11
    > value price 2 -400
    < try price 3 12
    > value price 3 400
    < try price 4 11.5
    > value price 4 0
    < found price input=11.5 value=0 evaluations=4

This Python caller finds the cost at which the break-even price is 15. Each evaluation runs a search of its own.

```python
import socket

server = socket.create_connection(("127.0.0.1", 9000)).makefile("rw")

def ask(line):
    print(line, file=server, flush=True)
    return server.readline().split()

def seek(name, terms, formula):
    reply = ask(f"seek {name} {terms}")
    while reply[0] == "try":
        _, _, ticket, x = reply
        try:
            line = f"value {name} {ticket} {formula(float(x))}"
        except (ArithmeticError, ValueError):
            line = f"error {name} {ticket}"
        reply = ask(line)
    if reply[0] != "found":
        raise ValueError(" ".join(reply))
    return float(reply[2].removeprefix("input="))

def break_even(cost):
    return seek("cost/price", "target=0 start=10 low=0 high=100", lambda price: (price - cost) * 800 - 6000)

print(round(seek("cost", "target=15 start=4 low=0 high=50", break_even), 2))  # 7.5
```

## The protocol
Each message is a line of words, of at most 2,048 bytes. Numbers are 64-bit floats in decimal, such as `-1.5` or `1e+21`. Evaluate exactly the input that's sent, without rounding it.

| The caller sends | To |
|-|-|
| `seek NAME target=T start=S low=L high=H` | Start a search from S, among the inputs from L to H inclusive. It may add `tolerance=E`, how far a result may be from T (1e-6 by default), and `evaluations=N`, from 1 to 1,000 (200 by default). The terms come in any order. |
| `value NAME TICKET Y` | Give the result of a `try`. `nan` and `inf` count as errors. |
| `error NAME TICKET` | Say that the formula failed at that input. This uses up an evaluation too. |
| `cancel NAME` | End a search. |
| `ping` | Get `pong`. A connection is closed after ten silent minutes. |

Each request gets one reply, at once and in order. A connection may have 1,000 searches open, and answer them in any order.

| The server sends | Meaning |
|-|-|
| `try NAME TICKET X` | Evaluate X, and reply with this ticket. |
| `found NAME input=X value=Y evaluations=N` | The answer. The search is over. |
| `failed NAME DIAGNOSIS … evaluations=N` | There's no answer. The search is over. |
| `refused NAME WHY` | That `seek` started nothing. WHY is `not_finite`, `limits_reversed`, `start_outside_limits`, `negative_tolerance`, `bad_evaluation_count`, `name_in_use`, `busy` (1,000 are open), `no_parent`, `parent_busy` or `too_deep`. |
| `ignored NAME` | No such search is open, or it isn't waiting for that ticket. |
| `bye CAUSE` | The connection is closing. Each open search gets a `failed` line first. |

### Nested searches
A name is up to 1,024 printable ASCII characters, with no spaces. `a/b` names a search that's nested in the evaluation that `a` is waiting for. It doesn't count toward the 1,000, so there's room for it even on a full connection. A search has one nested search at a time, and they go 16 deep, counting the outermost. If you answer or cancel `a` while `a/b` is open, `failed a/b abandoned` comes before the reply.

An evaluation may also start ordinary searches, on any connection. Those may be refused, but never wait for room.

### Diagnoses
| Diagnosis | Meaning |
|-|-|
| `jump from=A to=B` | The results at A and B are on opposite sides of the target, and no float lies between A and B. It's a step or a pole, or the tolerance is finer than the formula's rounding. |
| `errors_at_crossing from=A to=B` | They're on opposite sides, and every input that was tried between them gave an error. |
| `still_closing from=A to=B` | They're on opposite sides, and the evaluations ran out. Seek again with A and B as the limits. |
| `still_widening` | The evaluations ran out with no crossing, before both limits were tried. |
| `no_crossing` | Both limits were tried, and all the results were on one side. There may still be an answer at an input that wasn't tried. |
| `all_errors` | Every evaluation was an error. |
| `canceled`, `abandoned` | The caller ended this search, or the evaluation that it was nested in. |
| `timed_out`, `shutdown`, `bad_line`, `disconnected`, `server_full` | The connection is closing. These are also the causes in `bye`. |

The first five go on with `closest=X value=Y`, the evaluation that came nearest the target, as in `failed fee jump from=99.99999999999999 to=100 closest=0 value=40 evaluations=200`.

## What's proved
These hold for every request, from the moment that it has been parsed until its replies are turned into text.
- `found` only names the input that was asked for under the request's ticket, with the result that the caller gave, and that result is within the tolerance. So a jump never counts. A search that's given a finite result within the tolerance always succeeds.
- Every `try` is within its search's limits, and no search asks for more evaluations than it was allowed.
- Tickets are never reused on a connection, and a result whose ticket isn't awaited changes nothing.
- Handling a request never waits, and gives at least one reply. A nested search with valid terms and a free name starts at once, however many others are open, if its parent has no other and is less than 16 deep.
- Going by the results that a search has recorded, `from` and `to` are on opposite sides of the target, and `all_errors` is given exactly when no input had a value. Recording them is only tested.

## What's only tested
- That a search finds an answer, and how soon. No method can promise that for every formula, and a narrow peak with no slope leading to it may be missed. Smooth formulas usually take 5 to 20 evaluations.
- The rest of what each diagnosis says, that each search ends exactly once, and that no input is tried twice.
- Reading and writing lines, checking terms, splitting names at `/`, timeouts and shutdown.
- The largest sizes, over real sockets, in test/load.py.

Indexes and counts are checked at run time. A failed check would close that one connection.

## The code
| In src/ | |
|-|-|
| main, talk | The listener, and each connection's loop. Nothing else waits. |
| protocol | Requests and replies, and their lines |
| session | A connection's searches: tickets, nesting and quotas |
| goal, search, diagnosis | One search, and how it ends |
| strategy | Which input to try next, by widening, closing or exploring |
| samples, between | What those three share: gaps, crossings and splitting a range of floats |
