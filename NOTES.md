# Notes

## Open questions
- **Who lowers AP if the last fleet is postponed and then `started`?** That order sends nothing, and no countdown is left to resume. So the program ends with AP still flying.
- **Does a jump forward of the clock count toward the 10 seconds before the flag comes down?** We say no, since the blasts could then run together. If the machine really slept, that costs up to 10 seconds.

## Rules that must always hold
1. Once my postponement or recall is accepted, nothing from the abandoned countdown is sent, not even a retry.
2. The horn never sounds twice for one signal.
3. A signal goes out on time or not at all. If it isn't confirmed in time, the countdown halts and I'm told.
4. A stopped countdown stays stopped until I resume it, or say that the last fleet has started.
5. Fleets start in order, never early, and none is skipped. A scheduled gap of 15 minutes or less is kept exactly, and a longer one may shrink to 15 minutes. A delay moves no start further than these gaps require.
6. Every fleet gets its whole countdown, from the warning signal on, however often it was interrupted.
7. When I ask it to stop, it sends no more of the countdown, and ends within seconds.
8. A fleet counts as started only if both controllers confirmed its start, or I said `started` while it was in doubt.
9. Every signal but a postponement or recall is due at least 10 seconds after the signal before it.

## Other rules
- If the first warning is over a second past when the program starts, it halts at once. It never joins a countdown halfway.
- While a start is in doubt, its fleet stays next, and can be recalled however long that lasts. The doubt outlasts a postponement, even one whose signal fails.
- A start whose signal was too late to send is in doubt too. One that the clock jumped over isn't, since its countdown halted first.
- A halt sends nothing by itself. `resume` is refused until a postponement or recall has been confirmed, because lowering a class flag with one blast would look like a start.
- `postpone` is refused during a postponement or a recall, and `recall` during a recall. If that signal failed, the order can be given again, and sounds the horn again.
- A resumption moves the next start by the fewest whole seconds that it can. A delay is never taken back, even if a wrong clock caused it.
- The clock has jumped when it's over half a second from the time that has really been counted, as after a laptop sleeps. That halts the countdown even before the first warning. A jump forward uses up the time for a recall, and a jump back adds nothing to it, even for a start that's in doubt at the time.
- A fleet appears once in a schedule. Its name has at most 100 bytes, so that it fits in a datagram. A time of day that a change of the clocks skips or repeats is refused.
- Orders may be in any case. An order needs its newline, so one that's unfinished at the end of input is dropped. Nothing typed after `quit` is obeyed.
- The controllers aren't tried at startup, so a wrong address shows at the first signal.
- A display that has stalled doesn't hold up signals or orders. One that has closed stops the program when it next has something to say.
- When its input or output fails, the program says so on standard error as it ends. If that has stalled too, it gives up after a second, and only the exit code tells.
