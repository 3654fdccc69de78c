# rolling-start

This program gives the flag and horn signals that start sailing races. At a regatta, groups of boats called fleets start one after another, each after a five-minute countdown. You, the race officer, write down when each fleet starts. The program tells a flag controller and a horn controller when to give each signal, and you type an order if something goes wrong. It then works out the new start times.

## Trying it
Run these lines in the project's folder, on Linux with Python 3. They start two stand-ins for the controllers, and schedule one fleet whose countdown begins in 10 seconds.

    stet build
    demo/controller.py 7001 & flags=$!
    demo/controller.py 7002 & horn=$!
    echo "Laser $(date -d '310 seconds' -Iseconds)" > tmp/starts
    tmp/main tmp/starts --flags 127.0.0.1:7001 --horn 127.0.0.1:7002
    kill $flags $horn

Wait for the warning signal, and then type `postpone`, `resume` and `quit`, each on its own line. The program prints lines like these, with your own times. Between them, the stand-ins print what they would do, such as `show AP` and `sound two`.

    08:04:59 starts: Laser 08:10:09
    08:05:09 signal: warning for Laser
    08:05:13 accepted: postpone
    08:05:13 signal: postponement
    08:05:13 waiting for resume, with Laser next
    08:05:16 accepted: resume
    08:05:16 starts: Laser 08:11:24
    08:05:19 stopped: no more signals will be sent, and the flags stay as they are

On a race day, give it your own schedule and the addresses of the real controllers.

## The signals
Each fleet gets these four signals. Its class flag says which fleet is starting, and its preparatory flag says what happens to a boat that starts early.

| Minutes to the start | Signal | Flags | Horn |
|-|-|-|-|
| 5 | warning | class flag up | one blast |
| 4 | preparatory | preparatory flag up | one blast |
| 1 | one minute | preparatory flag down | one long blast |
| 0 | start | class flag down | one blast |

If two starts are exactly 5 minutes apart, one signal is both the first fleet's start and the second's warning.

You can interrupt in three ways, and each has its own flag.
- A **postponement** abandons the countdown, as when the wind dies. Its flag is **AP**, the answering pennant, which goes up with two blasts.
- A **general recall** brings back the whole fleet that just started, so that it can start again. Its flag is the **First Substitute**, which also goes up with two blasts.
- An **individual recall** calls back just the boats that started early, while the rest race on. Its flag is **X**, which goes up with one blast.

## The schedule
The schedule is a text file with a line for each fleet, in order.

    # One word for the fleet, and then its start.
    Laser 11:00
    Finn  11:05 U
    Star  2027-06-12T11:20:00+02:00

- A time is local and today, unless it's written in full.
- Starts are exactly 5 minutes apart, or at least 5 minutes 10 seconds, so that a start and the next warning can't sound like a recall.
- A line may end with the fleet's preparatory flag, which is `P`, `I`, `Z`, `U` or `black`, in any case. The default is P.
- A line that begins with `#` is a comment, so `#Laser 11:00` takes that fleet out, and a fleet's name can't begin with `#`. A line such as `#1 11:00`, with just digits and then a time, could be either, so the program refuses it. Write `1 11:00` for a fleet, or `# 1 11:00` for a comment.

## Orders
Type an order and press Enter. The program prints each answer, signal and alert on a line of its own.

| Order | What it does |
|-|-|
| `postpone` | Abandons the countdown, and shows AP. |
| `recall` | Gives a general recall, within 2 minutes of a start. |
| `resume` | Begins the next fleet's countdown again. |
| `resume TIME` | Does the same, for a start at exactly that time. |
| `x` | Gives an individual recall, within 10 seconds of a start. |
| `clear` | Lowers X early. |
| `prep FLAG` | Changes the next fleet's preparatory flag. |
| `started` | Says that a start in doubt was good. |
| `status` | Lists the coming starts, or says why the countdown is stopped. |
| `quit` | Stops the program, and leaves the flags as they are. |

### Postponing, recalling and resuming
`postpone` and `recall` both abandon any countdown, and `recall` makes the fleet that just started the next one again. The countdown then waits until you resume it.

`resume` lowers AP or the First Substitute with one blast, and the new warning follows a minute later. The flag stays up for at least 10 seconds after the controllers confirmed it. No start comes forward, so if there's time to spare, the flag stays up longer.

Later fleets move too. Two starts that were scheduled 15 minutes apart or less keep that gap. A longer gap shrinks, down to 15 minutes, before the start after it moves.

`resume TIME` takes a time that's written as in the schedule. For example, `resume 10:30` lowers the flag at 10:24 and starts the next fleet at 10:30. Each later fleet starts at its scheduled time, or as much later as those gaps require. So to take back a delay, `postpone` again and resume with an earlier time. A time is refused if it:
- has passed, or is before the fleet's scheduled start
- is closer to the last fleet's start than their gap allows
- leaves no room for those 10 seconds and the 6 minutes that follow

### Boats that start early
`x` raises X no sooner than 3 seconds after a start that both controllers confirmed, and the next countdown goes on. It's refused under U or black, a second time for one start, if the countdown has stopped since the start, or if the next signal would be due under 10 seconds after it.

X flies beside the other flags, even AP, until 4 minutes after the start, `clear` or a general recall. It comes down without a sound, and the program prints `X is down`. Lowering it waits for X's own signal, or any that's under way, but delays none: a signal that falls due first lowers X instead. While the countdown is halted, X stays up until the next signal.

If the flags don't confirm within 5 seconds that X is down, there's an alert, but nothing halts. X is then stuck. No signal shows it again, and nothing more is tried until you type `clear`. That's accepted until the flags confirm that X is down, or another signal is sent.

`prep FLAG` sends nothing, and the flag holds for any restart of that fleet too. It's too late once a running countdown has reached the fleet's preparatory time, or while its start is in doubt.

### Alerts
Both controllers have to confirm a signal within 1 second of its time, or 5 for a postponement or either kind of recall. If they don't, or the computer's clock jumps, the program prints an `ALERT`, and halts the countdown if a fleet is left. To go on, check the flags, type `postpone` or `recall`, and then `resume`. An alert that's due comes before the answer to any order, even one that was typed earlier, and before the program stops.

### A start in doubt
A start is in doubt if its countdown ran to the time of the start, and was then halted or postponed with that signal unconfirmed. The boats may have gone, and only you can tell. If a jump of the clock halted it, it's in doubt only if that signal had been sent.

Every alert then ends with `Laser's start is in doubt: type started if it was good.`, and a status that's `halted` or `waiting for resume` ends with `and its start in doubt`.

If the start was good, type `started` before you `resume`, or that fleet gets another countdown. It then counts as started at its start time, and can be recalled until 2 minutes after that. `started` sends nothing, and the countdown stays halted or postponed. `recall` ends the doubt too. The next fleet gets its whole countdown, even if the doubtful signal was also its warning.

### The end of the day
The program ends 2 minutes after the last start, or at once if `started` comes later than that. It first waits until X's lowering, or a new try that you asked for, is confirmed or given up.

Ctrl-C, SIGTERM, SIGHUP and the end of input all act like `quit`. A postponement or general recall that was already accepted is signaled first, but an unfinished X signal is dropped.

It exits with 0 when the day is over or it's asked to stop, with 1 if its input or output fails, and with 2 if it can't start. It saves nothing, so before you run it again, take the fleets that have started out of the schedule.

## Warnings
- **A general recall can't be taken back,** even if it reached nobody. That fleet gets another start.
- **`prep` typed before `recall` goes to the next fleet,** and not the recalled one. Type `recall` first.
- **`x` can't be withdrawn.** Even if you type `clear` before it sounds, X goes up with its blast, and then comes down.
- **An X that a jump of the clock gave up still goes up with AP,** unless you `clear` it first.
- **The day can end with a flag up.** `started` after a last start that was never sent leaves the class flag up. If that fleet was postponed, it leaves AP up.
- **A recalled fleet can wait behind a time that you chose for the next,** unless you give it its own. If Finn was moved from 10:11 to 13:30, `resume` alone restarts the 10:06 Lasers at 13:25.
- **A start made under a fast clock holds up the rest,** until a new run. The gap from a past start is measured from what the clock said then.
- **A new run forgets a postponement,** and follows the schedule as it's written.
- **An abandoned signal can still sound late.** The program sends none after a postponement or recall, but a stalled controller or a slow network may be holding one that was sent before.
- **Two copies both sound the horn,** so run only one at a time.

## What's proved
The compiler has proved these rules for any orders, any answers from the controllers and any times.

**Signals**
- Once a postponement or a general recall is accepted, nothing from the abandoned countdown is sent, not even a retry.
- The horn is told to sound again for a signal only if it has refused every earlier try.
- A signal is never sent early or after its deadline, and it counts only if both controllers confirm it in time.
- A signal whose time has run out is given up, with an alert, before any order is answered and before the program stops. That halts the countdown if a fleet is left.
- A countdown's signals are due in order, at 5, 4, 1 and 0 minutes, and at least 10 seconds after the signal before.

**Stopping and resuming**
- A running or halted countdown can always be postponed.
- While the countdown is stopped, no flag is asked for but AP, X beside it or the First Substitute, and no sound but two blasts.
- Only `resume` sets it going again. It then begins from the top, at least 10 seconds after the postponement or recall was confirmed.
- `resume` alone brings no start forward, and moves the later fleets no further than their gaps require.
- `resume TIME` is refused for just the reasons above, or if `resume` alone would be. Otherwise the next start is due at exactly that time.
- Only orders that you typed are obeyed, and one that's refused changes nothing.
- Once the program has taken in a request to stop, it obeys no order, and sends only a postponement or a general recall.

**Starts**
- Fleets start in order, none is skipped and none is early. Those still to start keep the gaps described above.
- A fleet counts as started only when both controllers confirm its start, or you say `started` while it's in doubt.
- The last fleet that counts as started can be recalled for 2 minutes from its start time, and no longer. The day isn't over before then.
- The words about a doubt are added to an alert, and to the status of a halted or waiting countdown, exactly when a start is in doubt. That they're then printed is only tested.

**X and the preparatory flag**
- An individual recall is signaled only after `x`, at most once for a start, and never under U or black. It's due at least 3 seconds after the start.
- `x`, `clear`, `prep` and lowering X move no start, and never begin a signal again once it's under way.
- While X is stuck, `clear` is always accepted, and no signal asks for that X.
- A fleet starts under the flag of its last preparatory signal. Only `prep` changes a fleet's flag, and just the next fleet's.

The proofs are about what the program sends, by the clock as it last read it. They can't stop a stalled machine or a slow network from delaying a message, or a faulty controller from sounding twice.

## What's only tested
- **What the sailors see and hear.** Except while the countdown is stopped, each signal's flags and sound are only tested. So is that each fleet begins with the schedule's preparatory flag.
- **Getting things done.** The tests show that the program wakes on time, retries, takes in every order and answer in turn, and shuts down within seconds, even if its output has stalled.
- **The clock.** It's proved that the clock is checked before anything is sent, confirmed or obeyed, and that a jump ends any signal that's waiting. Counting time, measuring a jump and passing each one on to the rules are only tested.
- **Some details of the orders.** These are:
  - that `resume` alone moves the next start by the fewest whole seconds
  - the recall of a fleet whose start is in doubt
  - that an individual recall skips no signal of the next countdown
  - when X comes down, which flags stay then, and what confirms that
  - when `prep` is accepted, and `clear` of an X that isn't stuck
- **Reading and writing.** That covers the command line, the schedule, orders, times and their zones, the controllers' messages, and using each address and id for the right controller. It also covers the display: that each line reaches it, its words, the fleet that it names and the reason for a refusal.

The program also checks as it runs that the clock's date, and the end of the 10 seconds that `resume` waits for, are between 1970 and 9999. It stops with an error if they aren't.

## Controllers
This section is for whoever builds or sets up the flag and horn controllers.

Each message is one UDP datagram, with an id, a command and a newline. An id is `RUN.SIGNAL.ATTEMPT`, where RUN is random for each run of the program and differs between the two controllers, and the two numbers count up.

| To | Example | Meaning |
|-|-|-|
| flags | `5f3a09c0.2.1 show class=Laser P` | Fly exactly these flags, which may be none. The others are `I`, `Z`, `U`, `black`, `AP`, `first-substitute` and `X`, which comes last. |
| horn | `5f3a09c1.2.1 sound one` | Sound `one`, `long` or `two`. |
| horn | `5f3a09c1.2.1 check` | Repeat your answer to this id. If you have none, say nothing. |

A controller answers the sender with `ID done` as soon as it acts, or `ID busy` if it hasn't and won't. Until it's done, the program tries again every 250 ms. A silent horn may have sounded, so it only gets `check`. It's told to `sound` again only after `busy`.

A network can repeat and reorder datagrams, and a controller can stall, which the program can't prevent. So a controller has to:
- answer an id that it has seen as it did before, without acting again
- ignore a message whose SIGNAL is lower than one that it has seen in that RUN
- not act on a message that has waited there for over a second, counting its time in the socket's buffer

Messages aren't authenticated, so keep the controllers on a private network.

## Working on the code
Run `stet prove --thorough` for the proofs, and `stet test --thorough --scripts` for the tests. NOTES.md has the rules that must always hold, and the finer ones that this page leaves out.

| Where | What's there |
|-|-|
| src/main.stet | The command line, and the claims about a whole run. |
| src/runner.stet | The loop that waits for the clock, the controllers and the officer. |
| src/race.stet | All of the state, and what each event does to it. |
| src/countdown.stet, src/spacing.stet | The order of the signals, and the arithmetic of moving starts. |
| src/flag_x.stet | When X goes up and comes down. |
| src/outbox.stet, src/delivery.stet | The numbering of signals, and their retries. |
| src/wording.stet | Every line that the display shows. |
| src/rules/ | The exact rules that the claims of the race and the countdown name. |
| src/race.tests | A plain model of a day, which the race is compared with. |
| src/main.tests, src/scenes/ | Tests of the whole program on a simulated machine, with their helpers in rig/. |
| test/ | Scripts that try the built program with real sockets, signals, pipes and freezes. |
| slow/whole_start.py | A whole countdown and both kinds of recall in real time, which is run by hand. |
