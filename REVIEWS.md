# Reviews

## 2027-01-07: second review, of what the first left out
I ran the built program under a shell's job control (Ctrl-Z, `bg`, `fg`, a closed terminal, repeated Ctrl-C, `| tee`), with closed streams, odd addresses, and schedules that came through links and pipes or were replaced in use. I tried 30 odd or cut-short schedules, 3,000 randomly damaged ones, and 3,000 orders typed a byte at a time during a flood of datagrams. Eleven real countdowns mixed X, `prep`, `started` and failed recalls with slow controllers and freezes. Sixteen simulated days moved the clock at awkward moments, and one crossed midnight. I found one small bug.

### Bug
1. **A start that the clock jumps over in its last second is in doubt.** Schedule Laser for 10:06 and Finn for 10:11. At 10:05:59.2, move the clock forward 10 minutes, and then type `started`. I ran the real `main` on the simulated machine of src/main.tests, with `move_clock`.
   - **Right:** `refused: no start is in doubt`, since NOTES.md says that a start that the clock jumped over isn't. That's the answer if the jump comes at 10:05:58.5.
   - **Seen:** `accepted: started` and `halted, with Finn next`, though no start was sent and Laser's class flag is still up. With Laser alone, `recall` is accepted at 10:16:04 and sounds two blasts, where the earlier jump gets `no fleet has just started`. Nothing goes wrong unless the officer types one of these.

The first review's bug has another form. Freeze the program just after a start whose horn doesn't answer, type `started` 2 seconds after the start, and wake it. It says `refused: no start is in doubt`, and only then gives the alert. A second `started` is accepted.

### For the owner to decide
I saw each of these, and none breaks a written rule. The times are for `Laser 10:06`, `Finn 10:11 I` and `Star 11:00`.

- **A recall can't be taken back, even if it reached nobody.** With both controllers deaf, `recall` at 10:06:20 fails, and the Lasers sail on. `started` is refused, and `postpone` and `resume` at 10:10 give Laser another start, with Finn behind it. The way out is a new run.
- **A small correction of the clock halts an idle day, with just one alert.** A step of 0.6 seconds at 10:20 halted it, 35 minutes before Star's warning, and nothing more was said when that warning and start went by. Going on takes AP and two blasts.
- **A fleet whose name begins with `#` is dropped as a comment.** `#1 22:00`, `#2 22:05` and `Finn 22:10` ran as Finn alone. Only the list of starts shows it.
- **`prep black` just before `recall` goes to the wrong fleet.** After Laser's start it changes Finn's flag, and that stays through Laser's restart. While the countdown is stopped, the answer to `prep` and `status` shows no flags at all.
- **A mistaken `x` can't be withdrawn.** `x` and `clear` 2 seconds after the start are both accepted, but a second later the horn sounds, and X goes up until that's confirmed.
- **AP can't replace the First Substitute.** If the wind dies after a recall, `postpone` is refused. It's accepted after `resume`, but by then the flag may have come down with a blast.
- **The day can end with a class flag flying.** If the last start was too late to send and the officer says `started`, the program ends with that flag up. README.md warns of this only for AP.

## 2027-01-07: review after `resume` with a time
I read the spec, the ticket, the code and the claims. I ran the built program through a real countdown with a chosen time, X and a recall, and tried 30 ways to write a time, six `TZ` settings, odd schedules, 100,000 fleets, floods of input, its output piped into itself, and freezing it across a signal. In 16 simulated days I mixed chosen times with recalls, starts in doubt, X, failing controllers and jumps of the clock. I found one small bug, and none in `resume`.

### Bug
1. **A missed signal gets no alert if an order is waiting when a frozen program wakes.** Schedule Laser for 10:06 and Finn for 10:11. Freeze the program at 10:05:59 with SIGSTOP, type `postpone` at 10:06:02, and send SIGCONT at 10:06:03.
   - **Right:** the start's deadline passed before the order was typed, so there should be an `ALERT`, by rule 3 in NOTES.md. With nothing typed, there is: `ALERT: start for Laser, warning for Finn: too late to send`.
   - **Seen:** only `accepted: postpone`, `signal: postponement` and `waiting for resume, with Laser next`. The officer never learns that the start wasn't sent, or that it's in doubt. `recall` hides it too. If the freeze begins at 10:06:00.3, after a horn has sounded without answering, `postpone` and `quit` each hide that alert. Nothing wrong is sent.

### For the owner to decide
I saw each of these, and README.md or NOTES.md allows them all. The times are for `Laser 10:06`, `Finn 10:11 I` and `Star 11:00`.

- **A recalled fleet can wait for hours.** After Laser's start, `postpone`, `resume 13:30`, `recall` and `resume` give Laser 13:25. This is the last open question in NOTES.md.
- **A time for a recalled fleet drops the one announced for the next.** After Laser's start, `postpone`, `resume 10:30`, `recall` and `resume 10:15` bring Finn forward from 10:30 to 10:20. Only the list of starts shows it.
- **A start made under a fast clock holds up the rest.** Laser started at 11:06:13 by a clock that was an hour fast. With the clock set right, `resume 10:20` was too close to the last start, and `resume` gave Finn 11:11:13. The way out is a new run.
- **Nothing says that a start is in doubt.** The alert advises `postpone` or `recall`, and `status` says only `with Laser next`. An officer who then types `resume 10:20`, meaning Finn, restarts Laser, and `started` is refused from then on.
- **X can be left flying under AP.** If the flags miss the 5 seconds of its lowering, there's an alert, but `clear` then gets `X isn't up`, and `postpone` is refused. X was still up 30 minutes later.
- **An X that was given up still goes up.** After `x` and a jump of the clock, the alert says `The individual recall was given up`, but the next `postpone` shows AP and X.
- **Correcting a chosen time sounds two more blasts,** since it takes another `postpone`, though AP never came down.

### Slips that the proofs permit
Each of these passed `stet prove` in a copy, against what README.md called proved. None is in the program, and the tests catch the first four, which I tried one at a time.
- The loop ignores a jump of the clock when no signal is waiting, so setting it back stretches the last fleet's time for a recall.
- Every fleet begins with P, whatever the schedule says, so X is allowed under a scheduled U.
- `Race.obey` gives `resume` alone a time that's an hour late.
- Confirming X skips the next fleet's warning.
- The start's signal shows X, or the preparatory signal always shows P.
- The loop drops `quit`, takes orders that arrive together in reverse, or reads a chosen time as UTC.

## 2027-01-06: independent review
I read the spec, the code and the claims, ran the generated tests for three minutes, and planted seven slips to see what the proofs permit. I ran the built program against controllers that were dead, restarted, stalled, flooding or sending junk, and with socket calls that fail. I also tried a frozen, closed and full display, long and unfinished orders, odd schedules and time zones, two copies at once, and a restart. Jumps of the clock were simulated.

### Bugs
Both are fixed.

1. **Signals were confirmed though the horn never sounded.** Give the flag controller's address for both `--flags` and `--horn`, with a controller that keeps to README.md's protocol. No horn has confirmed the warning, so the countdown should halt with an alert. It printed `signal: warning for F0` and went on.
2. **`quit` didn't end the program while the terminal was frozen.** Press Ctrl-S, and type `quit`. It should end within seconds (rule 7 in NOTES.md). It was still running 20 seconds later, when I killed it.

### For the owner to decide
I tried each of these. The spec doesn't settle them, so I left them as they were built. The owner has since answered them all, and README.md and NOTES.md give today's rules.

- **A stalled horn controller sounds late, even after a postponement.** One that froze for 3 seconds then gave the abandoned warning's blast, followed at once by the postponement's two. A slow network would do the same. To prevent it, each message would need an expiry time, and the controllers a shared clock.
- **One lost `sound` datagram halts the countdown,** since a silent horn is only asked what it did. A horn that came back 1 second into a postponement was never told to sound. Repeating the same id would mend that, but only the controller's memory would then prevent a second blast.
- **A start that the horn sounded but didn't confirm doesn't count.** The boats have gone, and `resume` gives them a new countdown, with the other fleets behind it. An order such as `started` could let the officer overrule that.
- **A restart forgets a postponement.** After `postpone`, `quit` and a new run of the same schedule, the warning came at its first time, straight from AP. Two copies that run at once each sound the horn.
- **Single blasts can come close enough to sound like two.** Starts 5 minutes and 0.2 seconds apart gave two blasts 0.2 seconds apart, which is how a recall sounds, and 5:01 leaves one second. A prompt `resume` also follows a postponement's blasts within a second. A minimum pause between signals would prevent both.
- **A wrong clock leaves its delay behind.** I set it forward an hour, resumed, set it right and resumed again. The starts stayed an hour late, since none ever comes forward. The way out is a new run.
- **An order with no newline is dropped at the end of input,** without a word. `printf postpone | …` exits with 0 and doesn't show AP. Obeying it would also obey an order that was typed and then abandoned by Ctrl-D.
- **A wrong address isn't noticed until the first signal,** which then halts the countdown. The program could ask both controllers as it starts.

### Slips that the proofs permitted
Each of these passed `stet prove`, against what README.md called proved:
- `resume` ends the last fleet's time for a recall.
- The loop ends the day at the last start, with no time for a recall.
- The loop passes on a jump back of the clock as a jump forward, which reopens the time for a recall.
- The loop adds an order of its own to what the officer typed.

Two more passed that README.md didn't list as proved or as tested: swapping the two addresses, and a `resume` that waits an hour.

Claims now rule out all of these but the swapped addresses, which README.md lists as only tested.
