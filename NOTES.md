# Notes

## Open questions
- **Which countdown?** The spec names none. We use the usual 5-4-1-0 of the Racing Rules of Sailing (rule 26), with their signals for a postponement and a general recall.
- **What is "properly spaced"?** We keep the gaps that the officer scheduled, so a delay moves every later start by the same amount, even one that is hours away.
- **How late is too late?** A timed signal has 1 second to be confirmed by both controllers. A postponement or recall signal has 5 seconds, since no boat sets its watch by it.
- **How long has a fleet "just started"?** For 2 minutes.
- **Does a start count if its signal wasn't confirmed?** We say no, so that fleet starts again. The officer can't overrule that, except by running a schedule without the fleet.
- **Should a late message expire?** A stalled controller or a slow network can still sound an abandoned signal after a postponement. We only promise not to send one.
- **Should a silent horn be told to sound again?** We say no, so one lost datagram halts the countdown.
- **Should a restart remember a postponement?** We save nothing, so a new run follows the schedule as written, and two copies at once both sound the horn.
- **How close may two signals come?** There's no minimum, so starts just over 5 minutes apart give two blasts that can sound like a recall.
- **May a delay be taken back?** We say no, even if a wrong clock caused it.
- **Does an order count without its newline?** We say no, so one that's unfinished at the end of input is dropped.
- **Should the controllers be tried at the start?** They aren't, so a wrong address shows at the first signal.

REVIEWS.md says what happened when the last seven were tried, and what each change would cost.

## Rules that must always hold
1. Once my postponement or recall is accepted, nothing from the abandoned countdown is sent, not even a retry.
2. The horn never sounds twice for one signal.
3. A signal goes out on time or not at all. If it isn't confirmed in time, the countdown halts and I'm told.
4. A stopped countdown stays stopped until I resume it.
5. Fleets start in the order and with the gaps that I scheduled, never early, and none is skipped.
6. Every fleet gets its whole countdown, from the warning signal on, however often it was interrupted.
7. When I ask it to stop, it sends no more of the countdown, and ends within seconds.

## Other rules
- If the first warning is over a second past when the program starts, it halts at once. It never joins a countdown halfway.
- A start counts once both controllers have confirmed it. If it's postponed or halted before that, the fleet stays next, and can be recalled until the countdown resumes.
- A halt sends nothing by itself. `resume` is refused until a postponement or recall has been confirmed, because lowering a class flag with one blast would look like a start.
- `postpone` is refused during a postponement or a recall, and `recall` during a recall. If that signal failed, the order can be given again, and sounds the horn again.
- A resumption delays the starts by a whole number of seconds.
- The clock has jumped when it's over half a second from the time that has really been counted, as after a laptop sleeps. That halts the countdown even before the first warning. A jump forward uses up the time for a recall, and a jump back adds nothing to it.
- A fleet appears once in a schedule. Its name has at most 100 bytes, so that it fits in a datagram. A time of day that a change of the clocks skips or repeats is refused.
- Orders may be in any case. Nothing typed after `quit` is obeyed.
- A display that has stalled doesn't hold up signals or orders. One that has closed stops the program when it next has something to say.
- When its input or output fails, the program says so on standard error as it ends. If that has stalled too, it gives up after a second, and only the exit code tells.
