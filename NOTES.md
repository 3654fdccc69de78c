# Notes

## Open questions
- **After the alert for lowering X, should a second `clear` be accepted while the first is still being tried?** The ticket accepts `clear` until the flags confirm, but also asks for the usual rules, which refuse a second one. We accept it, since `X isn't up` could be untrue, and the 5 seconds begin again.

## Rules that must always hold
1. Once my postponement or general recall is accepted, nothing from the abandoned countdown is sent, not even a retry.
2. The horn never sounds twice for one signal.
3. A signal goes out on time or not at all. If its time runs out, I'm told before any order is answered and before the program stops, and the countdown halts if a fleet is left.
4. A stopped countdown stays stopped until I resume it, or say that the last fleet has started.
5. Fleets start in order, never early, and none is skipped. A scheduled gap of 15 minutes or less is kept exactly, and a longer one may shrink to 15 minutes. A delay moves no start further than these gaps require.
6. Every fleet gets its whole countdown, from the warning signal on, however often it was interrupted.
7. When I ask it to stop, it sends no more of the countdown, and ends within seconds.
8. A fleet counts as started only if both controllers confirmed its start, or I said `started` while it was in doubt.
9. Every signal but a postponement or recall is due at least 10 seconds after the signal before it. An individual recall is due at least 3 seconds after its start.
10. X is raised at most once for a start, and never for one made under U or black.
11. Raising or lowering X, or choosing a flag, never moves a start, and never makes the horn sound twice for a signal.
12. A fleet starts under the preparatory flag that its last countdown showed.
13. When `resume` with a time is accepted, the next fleet's start is due at exactly that time.
14. A refused `resume` changes nothing and sends nothing.
15. I'm told that a start is in doubt only when it is, and `status` always says so while the countdown is halted or waiting.
16. Trying again to lower X never raises it, sounds the horn or moves a start.

## Other rules
- If the first warning is over a second past when the program starts, it halts at once. It never joins a countdown halfway.
- While a start is in doubt, its fleet stays next, and can be recalled however long that lasts. The doubt outlasts a postponement, even one whose signal fails.
- A start whose signal was too late to send is in doubt too. A jump of the clock, either way and of any size, puts a start in doubt only if its signal had been sent, and a doubt from before the jump stays.
- A halt sends nothing by itself. `resume` is refused until a postponement or recall has been confirmed, because lowering a class flag with one blast would look like a start.
- `postpone` is refused during a postponement or a recall, and `recall` during a recall. If that signal failed, the order can be given again, and sounds the horn again.
- A postponement drops an X signal that's waiting or under way, as it does any other, but X goes up with AP. A jump of the clock drops it too, even after the last start, and the alert says so.
- A start that counts only by `started` can't have an individual recall.
- `clear` is refused once X is on its way down, so a second one is too. While the countdown is halted, X stays up, and `clear` is accepted.
- After the alert for lowering X, each `clear` begins 5 seconds of tries, even while an earlier one's are going on. An answer that comes after its own 5 seconds confirms nothing.
- `resume` alone moves the next start by the fewest whole seconds that it can. Only `resume` with a time takes a delay back, even one that a wrong clock caused.
- If I choose a fleet's time and then recall the fleet before it, `resume` alone keeps that time. A gap of 15 minutes or less is kept exactly, so with Finn (10:11) moved to 13:30, the recalled Laser (10:06) waits until 13:25, unless I give it a time. Before a longer gap, the recalled fleet restarts as soon as it can.
- A time of day after `resume` is on the date when it's typed, so one after the coming midnight has to be written in full. Its gap from the last start is measured from what the clock said then, even if it has jumped since.
- A start that a chosen time pushes past the year 9999 is listed as that year's last second.
- The clock has jumped when it's over half a second from the time that has really been counted, as after a laptop sleeps. That halts the countdown even before the first warning. A jump forward uses up the time for a recall, and a jump back adds nothing to it, even for a start that's in doubt at the time. The same goes for the 10 seconds for `x`, and X's 4 minutes. No jump counts toward the 10 seconds before AP or the First Substitute comes down, or the 3 seconds before X.
- If the clock jumps while X is being lowered, and that halts nothing, the 5 seconds of retries begin again.
- If the clock jumps while the program is frozen, the alert for the jump is the only one, whatever ran out of time meanwhile. A start that wasn't sent is then not in doubt, since the jump may have come first.
- A fleet appears once in a schedule. Its name has at most 100 bytes, so that it fits in a datagram. A time of day that a change of the clocks skips or repeats is refused.
- A schedule line that ends with a preparatory flag has the same mistakes as it would without it. Anything else after a good time, even a second flag, gets the message about flags.
- Orders may be in any case. An order needs its newline, so one that's unfinished at the end of input is dropped. Nothing typed after `quit` is obeyed.
- The controllers aren't tried at startup, so a wrong address shows at the first signal.
- A display that has stalled doesn't hold up signals or orders. One that has closed stops the program when it next has something to say.
- When its input or output fails, the program says so on standard error as it ends. If that has stalled too, it gives up after a second, and only the exit code tells.
