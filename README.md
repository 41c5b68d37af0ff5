# Goal seek by callback

This is a TCP server that finds the input that gives a wanted result, such as the price that breaks even. It's for a product, such as a spreadsheet, that keeps its formulas to itself. You name a target, a start and limits. The server sends you inputs to try, and you send back their results, until it has an answer or can say why it has none.

It's proved that an answer is always an input that you evaluated within your tolerance, that a search keeps to your limits and your count of evaluations, and that a nested search never has to wait for room to start. That a search finds an answer when there is one is only tested, and some can be missed. [What's proved](#whats-proved) and [What's only tested](#whats-only-tested) have the details.

## A first search
Build the server and start it, from the top of this project.

    stet build
    tmp/main --listen 127.0.0.1:9000

Then run this Python 3 program in another terminal. It asks for the price at which `(price - 4) * 800 - 6000` is zero.

```python
import socket

server = socket.create_connection(("127.0.0.1", 9000)).makefile("rw")

def ask(line):
    print(line, file=server, flush=True)
    return server.readline().split()

def seek(name, terms, formula):
    reply = ask(f"seek {name} {terms}")
    while reply[0] == "try":
        _, _, ticket, x = reply
        try:
            line = f"value {name} {ticket} {formula(float(x))}"
        except (ArithmeticError, ValueError):
            line = f"error {name} {ticket}"
        reply = ask(line)
    if reply[0] != "found":
        raise ValueError(" ".join(reply))
    return float(reply[2].removeprefix("input="))

print(seek("price", "target=0 start=10 low=0 high=100", lambda price: (price - 4) * 800 - 6000))
```

It prints:

```text
11.5
```

These are the lines that went by, where `>` is the caller and `<` is the server. T1 to T4 stand for *tickets*, which are long numbers that the server chooses. A result has to repeat the ticket of its `try`.

    > seek price target=0 start=10 low=0 high=100
    < try price T1 10
    > value price T1 -1200
    < try price T2 11
    > value price T2 -400
    < try price T3 12
    > value price T3 400
    < try price T4 11.5
    > value price T4 0
    < found price input=11.5 value=0 evaluations=4

To ship the server, run `stet release`, which proves it, tests it and writes out/main. It has no sign-in or encryption, so listen only where your own callers can reach it. Nothing is saved, and connections share nothing.

## The protocol
Each message is a line of at most 2,048 bytes, whose words are separated by spaces or tabs. Numbers are 64-bit floats in decimal, such as `-1.5` or `1e+21`. Evaluate exactly the input that's sent, without rounding it.

| The caller sends | To |
|-|-|
| `seek NAME target=T start=S low=L high=H` | Start a search from S, among the inputs from L to H inclusive. It may add `tolerance=E`, how far a result may be from T (1e-6 by default), `evaluations=N`, from 1 to 1,000 (200 by default), and `step=D`, `prefer=lowest` or `prefer=highest`, and `decimals=D`, which are described below. The terms come in any order. |
| `value NAME TICKET Y` | Give the result of a `try`. `nan` and `inf` count as errors, and so does a number that's too large for a float, or anything but exactly one number after the ticket. |
| `error NAME TICKET` | Say that the formula failed at that input. This uses up an evaluation too. Any text after the ticket is passed over. |
| `cancel NAME` | End a search. |
| `ping` | Get `pong`. A connection is closed after ten silent minutes. |

So a cell's `#DIV/0!`, or an empty cell, is just one error in its own search. **So is a formatted number, such as `1,200.50`, `$5` or `5%`,** and nothing warns you of it. Send the cell's plain value. A result that's too long, isn't UTF-8, or lacks a valid name or a ticket is a bad line, which closes the connection.

Each request gets one reply, at once and in order. A connection may have 1,000 searches open, and answer them in any order.

| The server sends | Meaning |
|-|-|
| `try NAME TICKET X` | Evaluate X, and reply with this ticket. |
| `found NAME input=X value=Y evaluations=N` | The answer. The search is over. With `prefer`, the line goes on with `settled=yes` or `settled=no`, and with `decimals`, with `rounded=yes` or `rounded=no`. |
| `failed NAME DIAGNOSIS … evaluations=N` | There's no answer. The search is over. |
| `refused NAME WHY` | That `seek` started nothing. WHY is `not_finite`, `limits_reversed`, `start_outside_limits`, `negative_tolerance`, `bad_evaluation_count`, `bad_step`, `step_too_fine`, `no_steps`, `step_needed`, `bad_decimals`, `name_in_use`, `busy` (1,000 are open), `no_parent`, `parent_busy` or `too_deep`. |
| `ignored NAME` | No such search is open, or it isn't waiting for that ticket. |
| `bye CAUSE` | The connection is closing. Each open search gets a `failed` line first. |

### Diagnoses
A search with no answer usually uses all its evaluations before it gives a diagnosis, so ask for fewer if you want a quicker no.

| Diagnosis | Meaning |
|-|-|
| `between_steps from=A from_value=YA to=B to_value=YB` | A and B are neighboring allowed inputs of a search with a step, with A below B. Their results are on opposite sides of the target, and no result has been within the tolerance. The search ends as soon as that's so, and describes this pair even if another crossing came nearer. |
| `jump from=A to=B` | The results at A and B are on opposite sides of the target, and no float lies between A and B. The formula has a sudden change or a pole there, or the tolerance is finer than the formula's rounding. A search with a step never ends this way. |
| `errors_at_crossing from=A to=B` | They're on opposite sides, and every input that was tried between them gave an error. |
| `still_closing from=A to=B` | They're on opposite sides, and the evaluations ran out. Seek again with A and B as the limits. |
| `still_widening` | The evaluations ran out with no crossing, before both limits were tried. |
| `no_crossing` | Both limits were tried, and all the results were on one side. There may still be an answer at an input that wasn't tried. |
| `all_errors` | Every evaluation was an error. |
| `canceled`, `abandoned` | The caller ended this search, or the evaluation that it was nested in. |
| `timed_out`, `shutdown`, `bad_line`, `disconnected`, `server_full` | The connection is closing. These are also the causes in `bye`. |

"Both limits" means the lowest and the highest allowed inputs. The first six go on with `closest=X value=Y`, the evaluation that came nearest the target, as in `failed fee jump from=99.99999999999999 to=100 closest=0 value=40 evaluations=200`.

## More that a search can do
### Steps
With `step=D`, the allowed inputs are the whole multiples of D, counted from zero, that lie within the limits. With no step, they're all the floats within the limits. D stands for its shortest decimal, and each multiple is the float nearest the exact product, so with `step=0.01` it's `11.79`, and never `11.790000000000001`.

The start and the limits needn't be multiples. The first try is the allowed input nearest the start, or the lower of two that are as near in floats. A search ends once every allowed input has been tried.

If a formula never fails, and either never falls or never rises, the default 200 evaluations are enough for a search with a step, whatever its limits. It finds an answer if any allowed input is one, and settles it if asked.

An infinite or `nan` step is refused as `not_finite`. After the checks of the other terms come these, in order:

| Refusal | Meaning |
|-|-|
| `bad_step` | The step is zero or negative. |
| `step_too_fine` | It has more than nine decimal places, or a limit's size is over 10 to the power of (15 minus its decimal places), which is 1e13 for cents. |
| `no_steps` | No input is allowed. |
| `step_needed` | There's `prefer` with no step. |

### The lowest or highest answer
A search with a step may add `prefer=lowest`, or `prefer=highest`, which mirrors it. A result within the tolerance then needn't end the search. The answer is the lowest input so far whose result was within the tolerance, and is given with that result.

The answer is *settled* once it's the lowest allowed input, or the allowed input just below it has been tried, even with an error. The search then ends at once, with `settled=yes`. **A separate run of answers farther down may be missed, and one error can cut a run short.** If the evaluations run out first, the line ends in `settled=no`. A search that's canceled or abandoned, or whose connection closes, gives no answer even if it holds one.

This finds the first month in which a loan is paid off, where the formula is `max(0, 10000 - 240 * month)`.

    > seek months target=0 start=120 low=1 high=480 step=1 prefer=lowest
    …
    < found months input=42 value=0 evaluations=8 settled=yes

If that formula failed at 108 alone, the answer would be `input=109`, with `settled=yes`.

### Rounded answers
With `decimals=D`, a whole number from 0 to 9, the answer's input is rounded to D decimal places. It's rounded as a spreadsheet does: from its printed digits, to the nearest, with a half going away from zero. So `1.005` becomes `1.01`. It's printed as usual, as `12` and not `12.00`, and is never `-0`.

The search runs just as it would with no `decimals`, until it has an answer. If that input has D places or fewer, it's given at once, with `rounded=yes`. Otherwise **the rounded input is sent as one more `try`**, since an answer is always an input that you evaluated. If that result is within the tolerance too, the rounded input is given with it. Here the formula is `-(price - 12) * (price - 48)`.

    > seek price target=0 start=28 low=0 high=1000 decimals=2
    …
    < try price T10 12.000000010888881
    > value price T10 3.919997125714266e-07
    < try price T11 12
    > value price T11 0
    < found price input=12 value=0 evaluations=11 rounded=yes

The answer is given in full, with its own result and `rounded=no`, if the rounded input:
- gives an error, or a result that's outside the tolerance, whether now or earlier in the search
- is outside the limits
- can't be tried, because the evaluations have run out.

**So choose a tolerance that's wide enough for the places that you ask for.** At the default, `decimals` often changes nothing. With `(price - 4) * 700 - 6000` and `decimals=2`, the answer is `input=12.571428571428571` with `rounded=no`, since 12.57 gives -1.

`evaluations` counts the extra try, whatever its result. A search that's canceled or abandoned during that try, or whose connection closes, gives no answer, as at any other time. The numbers in a diagnosis aren't rounded.

After all the other checks of the terms, a call is refused as `bad_decimals` if D is outside 0 to 9, or if it has a step as well.

### Nested searches
An evaluation may run a search of its own. Add this to the first program, and it finds the cost at which the break-even price is 15.

```python
def break_even(cost):
    return seek("cost/price", "target=0 start=10 low=0 high=100", lambda price: (price - cost) * 800 - 6000)

print(round(seek("cost", "target=15 start=4 low=0 high=50", break_even), 2))
```

It then also prints:

```text
7.5
```

A name is up to 1,024 printable ASCII characters, with no spaces. `a/b` names a search that's nested in the evaluation that `a` is waiting for. It doesn't count toward the 1,000, so there's room for it even on a full connection. A search has one nested search at a time, and they go 16 deep, counting the outermost. Each has its own terms, and inherits none. If you answer or cancel `a` while `a/b` is open, `failed a/b abandoned` comes before the reply.

An evaluation may also start ordinary searches, on any connection. Those may be refused, but never wait for room.

## The fine points
### How a search works
A search widens from its start until it traps a crossing of the target, and then closes in. It works around errors, and looks elsewhere if a crossing turns out to be a jump. If widening traps nothing, it explores between the inputs that it has tried, and follows any slope or stairs toward the target.

The start's size is taken as a guess at the formula's scale. But if it's almost zero, which usually means under 1e-6, exploring also tries inputs of an everyday size, from a tenth to about a million.

### What a search may miss
No method can promise an answer for every formula. A search may miss:
- a narrow peak or stretch with no slope leading to it, or a small island of values among errors. `target=15 start=161 low=0 high=10000`, with `x` from 10 to 19 and errors elsewhere, ends in `all_errors`.
- an answer at the very edge of a formula's domain. `target=0 start=0 low=0 high=1e6`, with `sqrt(1000 - x)`, ends in `no_crossing closest=999.999999999998`.
- an answer among several jumps or poles.
- a bottom stair that's much narrower than the stairs beside it, say a tenth as wide, or is a single input, as in `ceil(abs(x - 20.3))`.
- the bottom of one valley, while another that has no answer comes nearer the target.
- an exact answer elsewhere, once it has ended in `between_steps`. One pole or one bulk discount is enough. `target=720 start=0 low=0 high=1e6 step=1`, with `10 * x` below 80 and `7 * x` from 80 on, ends between 102 and 103, though 72 is exact.

### Tickets
A ticket is a positive whole number, and is good only on the connection that gave it. Each connection counts up from a random place among the first 10^14. So a result with another connection's ticket is `ignored`, even if the server has restarted since. **The chance that such a result matches by accident is at most 1 in 10^14.** Tickets have at most 15 digits, so that a cell can hold them, until one connection has used 9 × 10^14 of them. At a million a second, that takes 28 years.

### Slow and large callers
A caller may send about 2 MB of requests ahead of the replies that it has read. While replies are backed up, it's disconnected if it reads nothing for ten minutes, whatever it sends. Its system may report reading only every 360 KB or so, so one that reads less than that in ten minutes is cut off too, even if it's still answering.

Each connection's limit of 512 MiB is checked at run time, and so is the limit on all of them together, which is `STET_MEMORY` or else the machine's memory. A connection that runs into either is reset with no endings. No caller has a share set aside for it, so a few large connections can get another reset.

## What's proved
These hold for every request, from the moment that it has been parsed until its replies are turned into text. They take two calculations as given, which are only tested: turning `step=D` into an exact decimal, and choosing which decimal an input rounds to. A *search diagnosis* is one of the first seven in the table above, from `between_steps` to `all_errors`.
- **Answers.** `found` only names an input that its search asked for, with the result that the caller gave, and that result is within the tolerance. So a jump never counts. Once a result is within the tolerance, there can be no search diagnosis. With no `prefer` or `decimals`, that result ends the search at once, as its answer.
- **Preferences.** With `prefer`, the answer is the lowest or highest of the inputs that were tried and had a result within the tolerance. `settled` is true of the results that were given. The search ends as soon as its answer is settled, and gives an unsettled one only when its evaluations have run out.
- **Rounding.** With `decimals`, an answer that already has D places or fewer is given at once. Any other takes at most one more try, which is for the rounded input. With `rounded=yes`, the input is the rounded one, and is the float nearest a decimal of at most D places. `rounded=no` is given only for the reasons under "Rounded answers". Only a search with `decimals` has `rounded`.
- **Limits.** Every `try` is within its search's limits, and is a multiple of its step if it has one. No allowed input is nearer the start than the first try. No search asks for more evaluations than it was allowed, or for the same input twice.
- **Diagnoses.** A search diagnosis means what the table says, of exactly the results that the caller gave. `closest` is the input whose result came nearest the target. Of several crossings, the one that came nearest is described, but `between_steps` comes before any other, and ends the search as soon as it's true. Nearness is measured in floats, so two results on opposite sides of the target can tie by rounding.
- **No giving up.** A search diagnosis comes only when the evaluations have run out, every allowed input has been tried, or it's `between_steps`.
- **One ending.** A search opens only by its own `seek`, and closes only with an ending, which it gets once. It's `canceled` only by its own `cancel`, and `abandoned` exactly when a search that it's nested in is given its result or is canceled. A closing connection's endings have one for each open search, and no request is handled after them. Every ending's `evaluations` is the number of results that its search was given.
- **Tickets.** They're never reused on a connection, and count up from a number that's drawn for it, from 10^14 choices. That the draw is random is taken as given. A result is acted on if its search is waiting for that ticket. Any other is `ignored`, and changes nothing.
- **Refusals.** A `seek` with valid terms starts its search, or is refused for a reason that's true. A refusal changes nothing. A nested search with valid terms and a free name starts at once, however many others are open, if its parent has no other nested search and is less than 16 deep.
- **No waiting.** Working out a request's replies never waits, always finishes, and gives at least one. It can't panic, short of using 2^63 tickets or running out of memory. The replies are passed on for sending before the next line is read. Sending them can wait, if the caller isn't reading.

Parsing a line can't panic either.

## What's only tested
- That a search finds an answer, and how soon. Smooth formulas usually take 5 to 20 evaluations, and more from a start that's almost zero. A slope between flat ground and errors is found on either side, and stairs that lead down to the target from both sides, as in `abs(round(x, 2) - 19.99)`, are followed to the bottom. That 200 are enough with a step is tested on random formulas, and on one that's made to stall the search. "What a search may miss" lists the known gaps.
- That a step's multiples are the floats nearest the exact decimal products, and which steps are too fine.
- That rounding picks the nearest decimal, with a half going away from zero, and that the float nearest it is printed with no more places.
- That `decimals` changes none of the tries before an answer, and so no diagnosis.
- That a tie goes to the lower input, for the first try and in a diagnosis.
- What a line is parsed as, which includes that a result that isn't one number is an error. Also the default tolerance and count, the words and numbers of each reply, and which flaw is named when terms are impossible.
- Sending, and all that closes a connection: a bad line, a timeout, a disconnect, a shutdown, and a caller that stops reading. That includes whether the closing endings are sent, and the cause that they give.
- That a ticket from another connection, or from before a restart, is `ignored`, and that tickets keep to 15 digits. test/restart.py restarts the built server.
- That a full server says `bye server_full` at once, and goes on serving those who are connected. test/full.py fills the built server.
- The exit codes when the server can't start, in test/start.py, and this page's Python programs, in test/readme.py.
- The largest sizes, over real sockets, in test/load.py. slow/quotas.py, which is run by hand, fills every quota of a connection at once.

Running out of memory is neither proved against nor tested.

## The code
Run `stet test` as you work. A change has to pass `stet prove --thorough`, and then `stet test --thorough --scripts`. NOTES.md has the rules that must always hold, and a few that this page leaves out.

| In src/ | What it does |
|-|-|
| main, talk | They run the listener and each connection's loop. Nothing else waits. |
| protocol | It reads requests from lines, and writes replies as lines. |
| session | It keeps a connection's searches, with their tickets, nesting and quotas. |
| goal | It checks a call's terms, and turns them into a search's goal. |
| search | It records each result, and decides whether the search goes on. |
| answer, diagnosis | They describe the two ways in which a search ends by itself. |
| strategy | It chooses the next input while there's no answer, with the help of the five modules below. |
| widening | It moves outward from the start, until both limits have been tried. |
| closing | It narrows a crossing that has been trapped. |
| exploring | It covers the range between the inputs that have been tried. |
| dips | It follows a slope or stairs toward the target, on some of exploring's turns. |
| turns | It says whose turn it is, wherever several moves share the evaluations. |
| settling, rounding | They take over once there's an answer, for `prefer` and for `decimals`. |
| samples | It finds the gaps and the crossings among a search's results. |
| between, grid, decimals | They do the arithmetic of splitting a range, of a step's multiples and of decimal places. |
| session_rules, truth | They define the terms of the claims about a session, and what makes a diagnosis, or a preferred or rounded answer, true. Neither runs. |

The tests of a module are beside it, in a .tests file of the same name, and steps.tests has whole searches with a step. Three more files hold what the tests share. caller.tests checks every search that it runs against a model of the rules, lines.tests speaks the protocol, and calls.tests has common terms and formulas. The scripts in test/ and slow/ run the built server through test/harness.py.
