# rolling-start

Times the flag and horn signals for a series of sailing race starts, and reschedules them after a postponement or a general recall. It also signals an individual recall.

    stet build
    tmp/main SCHEDULE --flags HOST:PORT --horn HOST:PORT

The schedule has a line for each fleet, in order. Starts are exactly 5 minutes apart, or at least 5 minutes 10 seconds, so that a start and the next warning can't sound like a recall. A time is local and today, or else is written in full. A line may end with the fleet's preparatory flag, which is `P`, `I`, `Z`, `U` or `black`, in any case. The default is P.

    # One word for the fleet, and then its start.
    Laser 11:00
    Finn  11:05 U
    Star  2027-06-12T11:20:00+02:00

Each fleet gets the usual countdown. If two starts are exactly 5 minutes apart, one signal is both the first fleet's start and the second's warning.

| Minutes to the start | Flags | Horn |
|-|-|-|
| 5 | class flag up | one |
| 4 | preparatory flag up | one |
| 1 | preparatory flag down | long |
| 0 | class flag down | one |

## Trying it
This uses stand-ins for the controllers, and gives the warning 10 seconds from now. Then type `postpone`, `resume` and `quit`.

    demo/controller.py 7001 & flags=$!
    demo/controller.py 7002 & horn=$!
    echo "Laser $(date -d '310 seconds' +%T)" > tmp/starts
    tmp/main tmp/starts --flags 127.0.0.1:7001 --horn 127.0.0.1:7002
    kill $flags $horn

## Orders
The officer types these on standard input. Each answer, signal and alert is a line on standard output.

| Order | What it does |
|-|-|
| `postpone` | Abandons the countdown, and shows AP with two blasts. |
| `recall` | Within 2 minutes of a start, makes that fleet the next one again. It abandons any countdown, and shows the First Substitute with two blasts. |
| `resume` | Lowers that flag with one blast, a minute before a new warning, and no sooner than 10 seconds after the postponement or recall was confirmed. Later starts keep a scheduled gap of 15 minutes or less. A longer gap shrinks, down to 15 minutes, before the start after it moves. No start comes forward, so if there's time to spare, the flag stays up until then. |
| `resume TIME` | The same, but the next fleet starts at exactly that time, which is written as in the schedule: `resume 10:30` lowers the flag at 10:24. Each later start is at its scheduled time, or as much later as those gaps require. So to take back a delay, `postpone` again and resume with an earlier time. It's refused if the time has passed, is before the fleet's scheduled start, is closer to the last fleet's start than their gap allows, or leaves no room for those 10 seconds and the 6 minutes that follow. |
| `started` | Says that a start in doubt was good. The fleet counts as started at its start time, and can be recalled until 2 minutes after that. It sends nothing, and the countdown stays halted or postponed. |
| `prep FLAG` | Changes the next fleet's preparatory flag, for any restart too, and sends nothing. It's too late once a running countdown has reached that fleet's preparatory time, or while its start is in doubt. |
| `x` | Within 10 seconds of a confirmed start, raises flag X with one blast, for boats that started early. The countdown goes on. The signal is due no sooner than 3 seconds after the start. It's refused if the countdown has stopped since, under U or black, a second time for one start, or if the next signal would be due under 10 seconds after it. |
| `clear` | Lowers X before its 4 minutes are up. |
| `status` | Lists the coming starts, or says why the countdown is stopped. |
| `quit` | Stops, and leaves the flags as they are. So do Ctrl-C, SIGTERM, SIGHUP and the end of input. A postponement or general recall that was already accepted is signaled first, but an unfinished X signal is dropped. |

If both controllers haven't confirmed a signal within 1 second of its time (5 for a postponement or either kind of recall), or the clock jumps, the program prints an `ALERT`, and the countdown halts if a fleet is left. To go on, `postpone` or `recall`, and then `resume`.

X flies beside the other flags, AP too, until 4 minutes after the start, `clear` or a general recall. It comes down without a sound, and the program prints `X is down`. If the flags don't confirm that within 5 seconds, there's an `ALERT`, but nothing halts. Lowering X waits for its own signal, or any that's under way, and delays none: a signal that falls due first lowers X instead. While the countdown is halted, X stays up until the next signal.

A start is in doubt if its countdown ran to the time of the start, and was then halted or postponed with that signal unconfirmed. Say `started` before you `resume`, or that fleet gets another countdown. `recall` ends the doubt too. The next fleet gets its whole countdown, even if the doubtful signal was also its warning.

The program ends 2 minutes after the last start, or at once if `started` comes later than that, but not before X's lowering is confirmed or given up. If the last fleet is postponed and then `started`, AP stays up. It exits with 0 then or when it's asked to stop, with 1 if its input or output fails, and with 2 if it can't start. It saves nothing, so before you run it again, take the fleets that have started out of the schedule.

## Warnings
- **An abandoned signal can still sound late.** The program sends none after a postponement or recall, but a stalled controller or a slow network may be holding one that was sent before.
- **A new run forgets a postponement,** and follows the schedule as it's written.
- **Two copies both sound the horn,** so run only one at a time.

## Controllers
Each message is one UDP datagram, with an id, a command and a newline. An id is `RUN.SIGNAL.ATTEMPT`, where RUN is random for each run of the program and differs between the two controllers, and the two numbers count up.

| To | Example | Meaning |
|-|-|-|
| flags | `5f3a09c0.2.1 show class=Laser P` | Fly exactly these flags, which may be none. The others are `I`, `Z`, `U`, `black`, `AP`, `first-substitute` and `X`, which comes last. |
| horn | `5f3a09c1.2.1 sound one` | Sound `one`, `long` or `two`. |
| horn | `5f3a09c1.2.1 check` | Repeat your answer to this id. If you have none, say nothing. |

A controller answers the sender with `ID done` as soon as it acts, or `ID busy` if it hasn't and won't. Until it's done, the program tries again every 250 ms. A silent horn may have sounded, so it only gets `check`. It's told to `sound` again only after `busy`.

A network can repeat and reorder datagrams, and a controller can stall, which the program can't prevent. So a controller has to:
- answer an id that it has seen as it did before, without acting again
- ignore a message whose SIGNAL is lower than one that it has seen in that RUN
- not act on a message that has waited there for over a second, counting its time in the socket's buffer

Messages aren't authenticated, so keep the controllers on a private network.

## What's proved
These hold for any orders, answers and times.

**What's sent,** over a whole run (src/main.stet, src/runner.stet and src/controllers.stet):
- Each datagram is a message that the rules have just released, written once, to its own controller's socket. No order, answer or halt comes in between, and the program sends nothing else over the network.
- Once any order but `prep` or `clear` is accepted, no message of an earlier signal is sent. A postponement or a general recall ends a lowering of X too.
- The horn is told to sound again for a signal only if it has answered `busy` to every earlier attempt.
- Every order that's obeyed was read from the officer's input, along with any time in it, and every answer that counts came from that controller's socket.
- Nothing is sent, confirmed or obeyed without a check for a jump of the clock since the loop last waited. A jump ends any signal that's waiting or under way.
- Each write is given a time limit of at most 100 ms, and no more than its message had left. That it keeps to the limit is only tested.
- Once the loop has read `quit`, the end of input or a signal such as Ctrl-C, it obeys no order, and sends only a postponement or a general recall.

**The rules,** for each event (src/race.stet and the modules that it uses):
- Every message of a signal belongs to the current one, and is released no earlier than its time and before its deadline. Between those times, neither controller's first message is held back.
- The only other message is the one that lowers X. It goes to the flags alone, and never during a halt or once a signal is due.
- A running or halted countdown can always be postponed. From a postponement, a general recall or a halt until `resume`, the only flags asked for are AP, which may have X beside it, and the First Substitute, and the only sound is two blasts. Nothing but `resume` sets a stopped countdown going, and it starts from the top.
- After `resume`, the flag is due down at least 10 seconds after the postponement or recall was confirmed, not counting any jump of the clock. With no time given, the next start moves by the fewest whole seconds that allow this and its whole countdown.
- A time is accepted exactly when `resume` alone would be, and the time allows that pause and the whole countdown, isn't before the fleet's scheduled start, and follows the last start by at least their scheduled gap or 15 minutes, whichever is less. The next start is then due at exactly that time, and each later one at its scheduled time, or as much later as its gap requires.
- A refused order changes nothing, so it leaves nothing new to send.
- A signal is made exactly when both controllers have confirmed it in time. A check at or after the deadline gives it up, and halts the countdown if a fleet is left.
- The countdown then moves on by one signal, so a fleet's signals come in the right order, at 5, 4, 1 and 0 minutes. Each is due at least 10 seconds after the signal before it, even if that was X's.
- A fleet counts as started only when both controllers confirm its start, or `started` is accepted while it's in doubt. That order counts just that fleet, sends nothing, and leaves any later fleet halted or postponed.
- Fleets start in order, none is skipped and none is early. Those still to start keep a scheduled gap of 15 minutes or less exactly, and at least 15 minutes of a longer one. `resume` alone brings none forward, and moves no later start further than those gaps require. Apart from `resume`, only a general recall moves a start: the recalled fleet's, to keep a gap of 15 minutes or less to the fleet behind it.
- A general recall brings back the last fleet that counts as started, for 2 minutes from its start time and no longer, even if the clock is set back. No postponement, resumption or halt cuts that short, and the day isn't over before then, or before X is down or given up.
- X goes up only when `x` is accepted. That happens at most once for a confirmed start, within 10 seconds of its time, and never under U or black. Its signal is due no sooner than 3 seconds after the start, not counting any jump of the clock. No start's signal shows X.
- `x`, `clear`, `prep` and lowering X move no start, and don't begin a signal again once it's under way.
- A fleet starts under the flag of the last preparatory signal, even if its start is in doubt. Only `prep` changes a fleet's flag, and just the next fleet's.

**Where the proofs stop.**
- "On time" is by the clock as it was last read. A machine that stalls between that reading and the write still sends the datagram, and the network can delay one.
- They're about messages, and not their text, or what a controller does. One that breaks the protocol can sound twice.
- They don't say that the loop ever wakes, or that a request to stop ever ends it.

## What's only tested
- Which flags and sound each countdown signal has, when retries are made, and the recall of a fleet whose start is in doubt.
- Which signals show X, when it comes down, the other flags that stay then, and what confirms that. When `prep` and `clear` are accepted.
- Reading the command line, the schedule, orders, times and answers, writing messages, counting time from the two clocks, and measuring a jump.
- That each address is used for its own controller, and that the two get different ids.
- All that the officer is told, including the alert after a halt, and which reason a refusal gives.
- The event loop: that it wakes on time, checks the deadline, passes on every order and answer, and shuts down within seconds, even if its output has stalled.

src/race.tests compares generated days of any number of fleets with a plain model. src/main.tests plays the officer, the clock and the controllers on a simulated machine, with generated days, network faults, and input and output that stall or fail. test/live.py uses real sockets and signals, test/streams.py a frozen terminal and broken pipes, and slow/whole_start.py times a whole countdown and an individual recall.

At run time, the program checks that the clock's date, and the end of the 10 seconds that `resume` waits for, are between 1970 and 9999, and panics if they aren't.
