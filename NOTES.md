# Notes

## Open questions
- **Should a `for` loop over a list or a range count as a stall?** It can go around without pausing,
  but it ends, and most are short. It's reported with its circuit, as a note that doesn't change the
  exit code.
- **Is a wait that the check can't see into a pause?** It isn't guaranteed to be one, so it doesn't
  count. Nor does waiting for an event, a lock, a queue or a task, which may be ready already.
- **Does code that runs before the tasks start matter?** It has nobody to freeze, so its loops and
  blocking calls aren't reported.

## Rules that must always hold
1. Awaiting a helper gives the others a turn only if every way through that helper pauses.
2. Every loop that's reported comes with a complete circuit, which has no guaranteed pause on it.
3. If a task can go around a loop without pausing, I'm told.
4. A known blocking call in a task is reported, however many direct calls hide it.
5. If I create a task or a wait, and nothing starts or awaits it, I'm told.
6. My code is only read and never run, and a file that couldn't be read never passes the check.
