# rolling-start

Times the flag and horn signals for a series of sailing race starts, and reschedules them after a postponement or a general recall. It also signals an individual recall.

    stet build
    tmp/main SCHEDULE --flags HOST:PORT --horn HOST:PORT

The schedule has a line for each fleet, in order. Starts are exactly 5 minutes apart, or at least 5 minutes 10 seconds, so that a start and the next warning can't sound like a recall. A time is local and today, or else is written in full. A line may end with the fleet's preparatory flag, which is `P`, `I`, `Z`, `U` or `black`, in any case. The default is P.

    # One word for the fleet, and then its start.
    Laser 11:00
    Finn  11:05 U
    Star  2027-06-12T11:20:00+02:00

A line that begins with `#` is a comment, so `#Laser 11:00` takes that fleet out, and a fleet's name can't begin with `#`. If `#` is followed by just digits and then a time, as in `#1 11:00`, the line could be either, and the program doesn't start. Write `1 11:00` for a fleet, or `# 1 11:00` for a comment.

Each fleet gets the usual countdown. If two starts are exactly 5 minutes apart, one signal is both the first fleet's start and the second's warning.

| Minutes to the start | Flags | Horn |
|-|-|-|
| 5 | class flag up | one |
| 4 | preparatory flag up | one |
| 1 | preparatory flag down | long |
| 0 | class flag down | one |

## Trying it
This uses stand-ins for the controllers, and gives the warning 10 seconds from now. Then type `postpone`, `resume` and `quit`.

    demo/controller.py 7001 & flags=$!
    demo/controller.py 7002 & horn=$!
    echo "Laser $(date -d '310 seconds' +%T)" > tmp/starts
    tmp/main tmp/starts --flags 127.0.0.1:7001 --horn 127.0.0.1:7002
    kill $flags $horn

## Orders
The officer types these on standard input. Each answer, signal and alert is a line on standard output.

| Order | What it does |
|-|-|
| `postpone` | Abandons the countdown, and shows AP with two blasts. |
| `recall` | Within 2 minutes of a start, makes that fleet the next one again. It abandons any countdown, and shows the First Substitute with two blasts. |
| `resume` | Lowers that flag with one blast, a minute before a new warning, and no sooner than 10 seconds after the postponement or recall was confirmed. Later starts keep a scheduled gap of 15 minutes or less. A longer gap shrinks, down to 15 minutes, before the start after it moves. No start comes forward, so if there's time to spare, the flag stays up until then. |
| `resume TIME` | The same, but the next fleet starts at exactly that time, which is written as in the schedule: `resume 10:30` lowers the flag at 10:24. Each later start is at its scheduled time, or as much later as those gaps require. So to take back a delay, `postpone` again and resume with an earlier time. It's refused if the time has passed, is before the fleet's scheduled start, is closer to the last fleet's start than their gap allows, or leaves no room for those 10 seconds and the 6 minutes that follow. |
| `started` | Says that a start in doubt was good. The fleet counts as started at its start time, and can be recalled until 2 minutes after that. It sends nothing, and the countdown stays halted or postponed. |
| `prep FLAG` | Changes the next fleet's preparatory flag, for any restart too, and sends nothing. It's too late once a running countdown has reached that fleet's preparatory time, or while its start is in doubt. |
| `x` | Within 10 seconds of a confirmed start, raises flag X with one blast, for boats that started early. The countdown goes on. The signal is due no sooner than 3 seconds after the start. It's refused if the countdown has stopped since, under U or black, a second time for one start, or if the next signal would be due under 10 seconds after it. |
| `clear` | Lowers X before its 4 minutes are up, or tries again after an alert that it didn't come down. |
| `status` | Lists the coming starts, or says why the countdown is stopped. |
| `quit` | Stops, and leaves the flags as they are. So do Ctrl-C, SIGTERM, SIGHUP and the end of input. A postponement or general recall that was already accepted is signaled first, but an unfinished X signal is dropped. |

If both controllers haven't confirmed a signal within 1 second of its time (5 for a postponement or either kind of recall), or the clock jumps, the program prints an `ALERT`, and the countdown halts if a fleet is left. To go on, `postpone` or `recall`, and then `resume`. An alert that's due comes before the answer to any order, even one that was typed earlier, and before the program stops.

X flies beside the other flags, AP too, until 4 minutes after the start, `clear` or a general recall. It comes down without a sound, and the program prints `X is down`. If the flags don't confirm that within 5 seconds, there's an `ALERT`, but nothing halts. No signal shows that X again, and nothing more is tried until you type `clear`, which is accepted until the flags confirm that X is down or another signal is sent. Lowering X waits for its own signal, or any that's under way, and delays none: a signal that falls due first lowers X instead. While the countdown is halted, X stays up until the next signal.

A start is in doubt if its countdown ran to the time of the start, and was then halted or postponed with that signal unconfirmed. If a jump of the clock halted it, that signal also has to have been sent. Every alert then ends with `Laser's start is in doubt: type started if it was good.`, and a status that's `halted` or `waiting for resume` ends with `and its start in doubt`. Say `started` before you `resume`, or that fleet gets another countdown. `recall` ends the doubt too. The next fleet gets its whole countdown, even if the doubtful signal was also its warning.

The program ends 2 minutes after the last start, or at once if `started` comes later than that, but not before X's lowering, or a new try that you asked for, is confirmed or given up. If the last fleet is postponed and then `started`, AP stays up. It exits with 0 then or when it's asked to stop, with 1 if its input or output fails, and with 2 if it can't start. It saves nothing, so before you run it again, take the fleets that have started out of the schedule.

## Warnings
- **An abandoned signal can still sound late.** The program sends none after a postponement or recall, but a stalled controller or a slow network may be holding one that was sent before.
- **A new run forgets a postponement,** and follows the schedule as it's written.
- **Two copies both sound the horn,** so run only one at a time.

## Controllers
Each message is one UDP datagram, with an id, a command and a newline. An id is `RUN.SIGNAL.ATTEMPT`, where RUN is random for each run of the program and differs between the two controllers, and the two numbers count up.

| To | Example | Meaning |
|-|-|-|
| flags | `5f3a09c0.2.1 show class=Laser P` | Fly exactly these flags, which may be none. The others are `I`, `Z`, `U`, `black`, `AP`, `first-substitute` and `X`, which comes last. |
| horn | `5f3a09c1.2.1 sound one` | Sound `one`, `long` or `two`. |
| horn | `5f3a09c1.2.1 check` | Repeat your answer to this id. If you have none, say nothing. |

A controller answers the sender with `ID done` as soon as it acts, or `ID busy` if it hasn't and won't. Until it's done, the program tries again every 250 ms. A silent horn may have sounded, so it only gets `check`. It's told to `sound` again only after `busy`.

A network can repeat and reorder datagrams, and a controller can stall, which the program can't prevent. So a controller has to:
- answer an id that it has seen as it did before, without acting again
- ignore a message whose SIGNAL is lower than one that it has seen in that RUN
- not act on a message that has waited there for over a second, counting its time in the socket's buffer

Messages aren't authenticated, so keep the controllers on a private network.

## What's proved
These hold for any orders, answers and times, within the limits under "Where the proofs stop".

**What's sent,** over a whole run (src/main.stet, src/runner.stet and src/controllers.stet):
- The program sends only the messages that the rules below call for, each once and to its own controller. No order, answer or halt comes between choosing a message and sending it.
- Once any order but `prep` or `clear` is accepted, no message of an earlier signal is sent. A postponement or a general recall also ends any retries at lowering X.
- The horn is told to sound again for a signal only if it has answered `busy` to every earlier attempt.
- Every order that's obeyed came from the officer's input, and every answer that counts came from that controller.
- The program checks for a jump of the clock before it sends, confirms or obeys anything. A jump ends any signal that's waiting or under way.
- Before it answers an order or says that it's ending, it gives up any signal or lowering of X whose time has run out, and gives an alert. A jump of the clock gets one too.
- Sending a message is given a time limit of at most 100 ms, which never runs past the message's deadline.
- Once the program has taken in `quit`, the end of input or a request such as Ctrl-C, it obeys no order, and sends only a postponement or a general recall.

**The rules,** for each order, answer or check of the time (src/race.stet and the modules that it uses):

*Signals*
- Only the current signal is sent, no earlier than its time and before its deadline. Its first message to each controller is never held back.
- The only other message is the one that lowers X. It goes to the flags alone, and never during a halt or once a signal is due.
- A signal counts exactly when both controllers have confirmed it in time. One that's found to be past its deadline is given up, which halts the countdown if a fleet is left.
- Each confirmed signal of a countdown leads to the next, at 5, 4, 1 and 0 minutes. Each is due at least 10 seconds after the signal before it, even if that was X's.

*Stopping and resuming*
- A running or halted countdown can always be postponed.
- After a postponement, a general recall or a halt, the only flags asked for are AP, which may have X beside it, and the First Substitute. The only sound is two blasts. Nothing but `resume` sets the countdown going again, and it starts from the top.
- After `resume`, the flag is due down at least 10 seconds after the postponement or recall was confirmed.
- `resume` alone brings no start forward, and moves the later fleets no further than their gaps require.
- `resume TIME` is accepted exactly when all of these hold:
  - `resume` alone would be accepted
  - the time leaves room for those 10 seconds and the 6 minutes that follow
  - it isn't before the fleet's scheduled start
  - it follows the last start by at least their scheduled gap or 15 minutes, whichever is less
- The next start is then due at exactly that time, and each later one at its scheduled time, or as much later as its gap requires.
- A refused order changes nothing, so it leaves nothing new to send.

*Starts*
- Fleets start in order, none is skipped and none is early. Those still to start keep a scheduled gap of 15 minutes or less exactly, and at least 15 minutes of a longer one.
- A fleet counts as started only when both controllers confirm its start, or `started` is accepted while it's in doubt. That order counts just that fleet, sends nothing, and leaves any later fleet halted or postponed.
- A jump of the clock puts a start in doubt only if its signal had been sent, and a doubt from before the jump stays.
- While the countdown is halted or waiting, the status ends with `and its start in doubt` exactly when one is. The sentence about a doubt is added to an alert exactly then too. That it names the right fleet, and that these words are what's printed, is only tested.
- A general recall brings back the last fleet that counts as started, for 2 minutes from its start time and no longer. No postponement, resumption or halt cuts that short. The day isn't over before then, or while X counts as up.
- Apart from `resume`, only a general recall moves a start. It delays the recalled fleet, if that's needed to keep a gap of 15 minutes or less to the fleet behind it.

*X and the preparatory flag*
- An individual recall is signaled only when `x` is accepted. `x` is accepted at most once for a confirmed start, within 10 seconds of its time, and never under U or black.
- Its signal is due no sooner than 3 seconds after the start, and X counts as down by the next start.
- `x`, `clear`, `prep` and lowering X move no start, and don't begin a signal again once it's under way.
- Once a lowering of X is given up, `clear` is accepted until the flags confirm a new try or a signal is sent. Only `clear` begins such a try, and no signal asks for that X again.
- A fleet starts under the flag of the last preparatory signal, even if its start is in doubt. Once the program is running, only `prep` changes a fleet's flag, and just the next fleet's.

**Where the proofs stop.**
- **What sailors see and hear.** The proofs say which signal is sent and when. Except while the countdown is stopped, a signal's flags and sound are only tested, including X and the preparatory flag. A controller that breaks the protocol can sound twice.
- **Jumps of the clock.** Once the rules are told of a jump, it doesn't count toward the 10 seconds before the flag comes down or the 3 before X, and a jump back adds no time for a recall. That they're told of every jump is only tested. The gap from a past start is by what the clock said then, so a jump can shorten or stretch it.
- **Being on time.** That's by the clock as it was last read. A machine that stalls just after that reading still sends the message, and the network can delay one.
- **Getting things done.** The proofs don't say that the program wakes when a signal is due, takes in every order, or ever ends.

## What's only tested
- Which flags and sound each signal has, and that each fleet begins with the schedule's preparatory flag.
- That `resume` alone moves the next start by the fewest whole seconds. The calculation is proved, but not that it's given the right time.
- That an individual recall skips no signal of the next countdown.
- When retries are made, and the recall of a fleet whose start is in doubt.
- When X comes down, the other flags that stay then, and what confirms that. When `prep` is accepted, and `clear` at other times.
- Reading the command line, the schedule, orders and answers, including the date and zone of a time after `resume`. Writing messages, counting time from the two clocks, and measuring a jump.
- That each address is used for its own controller, and that the two get different ids.
- That answers and alerts reach the display, their words apart from those about a doubt, and which reason a refusal gives.
- That the program wakes on time, takes in every order and answer in turn, keeps to a send's time limit, and shuts down within seconds, even if its output has stalled.

src/race.tests compares generated days of any number of fleets with a plain model. src/main.tests plays the officer, the clock and the controllers on a simulated machine, with generated days, network faults, and input and output that stall or fail. test/live.py uses real sockets and signals, test/frozen.py a frozen program, test/streams.py a frozen terminal and broken pipes, and slow/whole_start.py times a whole countdown and an individual recall.

At run time, the program checks that the clock's date, and the end of the 10 seconds that `resume` waits for, are between 1970 and 9999, and panics if they aren't.
