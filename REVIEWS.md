# Reviews

## 2027-01-06: independent review
I read the spec, the code and the claims, ran the generated tests for three minutes, and planted seven slips to see what the proofs permit. I ran the built program against controllers that were dead, restarted, stalled, flooding or sending junk, and with socket calls that fail. I also tried a frozen, closed and full display, long and unfinished orders, odd schedules and time zones, two copies at once, and a restart. Jumps of the clock were simulated.

### Bugs
Both are fixed.

1. **Signals were confirmed though the horn never sounded.** Give the flag controller's address for both `--flags` and `--horn`, with a controller that keeps to README.md's protocol. No horn has confirmed the warning, so the countdown should halt with an alert. It printed `signal: warning for F0` and went on.
2. **`quit` didn't end the program while the terminal was frozen.** Press Ctrl-S, and type `quit`. It should end within seconds (rule 7 in NOTES.md). It was still running 20 seconds later, when I killed it.

### For the owner to decide
I tried each of these. The spec doesn't settle them, so I left them as they were built. The owner has since answered them all, and README.md and NOTES.md give today's rules.

- **A stalled horn controller sounds late, even after a postponement.** One that froze for 3 seconds then gave the abandoned warning's blast, followed at once by the postponement's two. A slow network would do the same. To prevent it, each message would need an expiry time, and the controllers a shared clock.
- **One lost `sound` datagram halts the countdown,** since a silent horn is only asked what it did. A horn that came back 1 second into a postponement was never told to sound. Repeating the same id would mend that, but only the controller's memory would then prevent a second blast.
- **A start that the horn sounded but didn't confirm doesn't count.** The boats have gone, and `resume` gives them a new countdown, with the other fleets behind it. An order such as `started` could let the officer overrule that.
- **A restart forgets a postponement.** After `postpone`, `quit` and a new run of the same schedule, the warning came at its first time, straight from AP. Two copies that run at once each sound the horn.
- **Single blasts can come close enough to sound like two.** Starts 5 minutes and 0.2 seconds apart gave two blasts 0.2 seconds apart, which is how a recall sounds, and 5:01 leaves one second. A prompt `resume` also follows a postponement's blasts within a second. A minimum pause between signals would prevent both.
- **A wrong clock leaves its delay behind.** I set it forward an hour, resumed, set it right and resumed again. The starts stayed an hour late, since none ever comes forward. The way out is a new run.
- **An order with no newline is dropped at the end of input,** without a word. `printf postpone | …` exits with 0 and doesn't show AP. Obeying it would also obey an order that was typed and then abandoned by Ctrl-D.
- **A wrong address isn't noticed until the first signal,** which then halts the countdown. The program could ask both controllers as it starts.

### Slips that the proofs permitted
Each of these passed `stet prove`, against what README.md called proved:
- `resume` ends the last fleet's time for a recall.
- The loop ends the day at the last start, with no time for a recall.
- The loop passes on a jump back of the clock as a jump forward, which reopens the time for a recall.
- The loop adds an order of its own to what the officer typed.

Two more passed that README.md didn't list as proved or as tested: swapping the two addresses, and a `resume` that waits an hour.

Claims now rule out all of these but the swapped addresses, which README.md lists as only tested.
