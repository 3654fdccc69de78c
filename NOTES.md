# Notes

## Open questions
None.

## Rules that must always hold
1. Once my postponement or general recall is accepted, nothing from the abandoned countdown is sent, not even a retry.
2. The horn never sounds twice for one signal, whatever I do about X or the preparatory flag. Raising X, lowering it or choosing a flag never moves a start, and no try at lowering X raises it or sounds the horn.
3. A signal goes out on time or not at all. If its time runs out, I'm told before any order is answered and before the program stops, and the countdown halts if a fleet is left.
4. A stopped countdown stays stopped until I resume it, or say that the last fleet has started. A refused `resume` changes nothing and sends nothing.
5. Fleets start in order, never early, and none is skipped. A scheduled gap of 15 minutes or less is kept exactly, and a longer one may shrink to 15 minutes. A delay moves no start further than these gaps require, and when `resume` with a time is accepted, the next start is due at exactly that time.
6. Every fleet gets its whole countdown, from the warning signal on, however often it was interrupted. It starts under the preparatory flag that its last countdown showed.
7. When I ask it to stop, it sends no more of the countdown, and ends within seconds.
8. A fleet counts as started only if both controllers confirmed its start, or I said `started` while it was in doubt. I'm told that a start is in doubt only when it is, and `status` always says so while the countdown is halted or waiting.
9. Every signal but a postponement or recall is due at least 10 seconds after the signal before it. An individual recall is due at least 3 seconds after its start.
10. X is raised at most once for a start, and never for one made under U or black.

## Other rules
**Stopping and resuming**
- If the first warning is over a second past when the program starts, it halts at once. It never joins a countdown halfway.
- A halt sends nothing by itself. `resume` is refused until a postponement or recall has been confirmed, because lowering a class flag with one blast would look like a start.
- `postpone` is refused during a postponement or a recall, and `recall` during a recall. If that signal failed, the order can be given again, and sounds the horn again.
- `resume` alone moves the next start by the fewest whole seconds that it can. Only `resume` with a time takes a delay back, even one that a wrong clock caused.
- A recalled fleet waits behind a time that I chose for the next only if their scheduled gap is 15 minutes or less. Before a longer gap, it restarts as soon as it can.
- A time of day after `resume` is on the date when it's typed, so one after the coming midnight has to be written in full.
- A start that a chosen time pushes past the year 9999 is listed as that year's last second.

**A start in doubt**
- Its fleet stays next, and can be recalled however long the doubt lasts. The doubt outlasts a postponement, even one whose signal fails.
- A start whose signal was too late to send is in doubt too, unless the clock jumped.
- A start that counts only by `started` can't have an individual recall.

**X**
- A postponement drops an X signal that's waiting or under way, but X goes up with AP. A jump of the clock drops it too, even after the last start, and the alert says so.
- `clear` is refused once X is on its way down, so a second one is too. While the countdown is halted, `clear` is accepted, though X stays up.
- After the alert for lowering X, each `clear` is accepted and begins 5 seconds of tries, even while an earlier one's are going on. An answer that comes after its own 5 seconds confirms nothing.

**Jumps of the clock**
- The clock has jumped when it's over half a second from the time that has really been counted, as after a laptop sleeps. That halts the countdown even before the first warning.
- A jump forward uses up the time for a recall, and a jump back adds nothing to it, even for a start that's in doubt at the time. The same goes for the 10 seconds for `x`, and X's 4 minutes.
- No jump counts toward the 10 seconds before AP or the First Substitute comes down, or the 3 seconds before X.
- A doubt from before a jump stays.
- If the clock jumps while X is being lowered, and that halts nothing, the 5 seconds of retries begin again.
- If the clock jumps while the program is frozen, the alert for the jump is the only one, whatever ran out of time meanwhile. A start that wasn't sent is then not in doubt, since the jump may have come first.

**Input and output**
- A fleet appears once in a schedule. Its name has at most 100 bytes, so that it fits in a datagram. A time of day that a change of the clocks skips or repeats is refused.
- On a schedule's line, anything after a good time but one preparatory flag gets the message about flags.
- Orders may be in any case. An order needs its newline, so one that's unfinished at the end of input is dropped. Nothing typed after `quit` is obeyed.
- The controllers aren't tried at startup, so a wrong address shows at the first signal.
- A display that has stalled doesn't hold up signals or orders. One that has closed stops the program when it next has something to say.
- When its input or output fails, the program says so on standard error as it ends. If that has stalled too, it gives up after a second, and only the exit code tells.
