# Notes

## Open questions
- Should a link to a folder fail the check, under rule 6? It isn't followed, and what's imported through
  it is listed as "Imported, but not checked", with no change to the exit code. A link to a .py file
  outside the folder does fail it.

## Rules that must always hold
1. Awaiting a helper gives the others a turn only if every way through that helper pauses.
2. Every loop that's reported comes with a complete circuit, which has no guaranteed pause on it.
3. If a task can go around a loop without pausing, I'm told, also when it's my own line failing that
   skips the pause.
4. A known blocking call in a task is reported, however many direct calls hide it.
5. If I create a task or a wait, and nothing starts or awaits it, I'm told.
6. My code is only read and never run, and a file that couldn't be read never passes the check.
7. A task that the end of main cuts off is reported, however many direct calls hide its creation.
8. A socket or a stream is checked in the same way whether I made it or was handed it.

## Other rules
- A `for` over a list or a range that can go around without pausing is only a note, since it ends.
- A wait that may be ready already isn't a guaranteed pause. That's one for an event, a lock, a queue or
  a task, or one that the check can't see into.
- Loops and blocking calls that only run at startup aren't reported, since they have nobody to freeze.
- Every async function counts as a task's code, even if nothing starts it. So does a callback that's
  given to the event loop or to `start_server`. A function that's handed to a thread doesn't.
- A helper "blocks everything" if it leads to a blocking call or to a loop that would be a problem,
  even if it also pauses. "Always pauses" means before it returns or yields: it may still raise first.
- A `while` or an `async for` that can go around without pausing is a problem. So is a `for` over an
  endless iterator, an iterator class of her own, a generator with a loop that might not end, or a
  generator expression over an endless iterator or such a generator. Other comprehensions aren't mentioned.
- Making a generator expression is never a pause, since nothing may ask it for an item.
- With several bases, a method is looked for in both MicroPython's order and CPython's.
- A `for` may run no times, unless its items are plainly there, as in `range(3)` or a tuple.
- `wait_for` is only as sure to pause as its argument. `gather` is sure to if its first argument is a
  coroutine and it's awaited at once.
- Any handler may catch what a line raises. But one for only a cancel or an asyncio timeout is taken to
  follow a pause, unless the program raises one itself.
- A decorator that wasn't given leaves its function as it is, and a context manager that wasn't given
  lets exceptions through.
- A socket's calls count as blocking, even after `setblocking(False)`. A socket from `accept`, `dup`,
  `makefile`, `socketpair` or `create_server` is named `socket.socket()`, like one that I made.
- A coroutine counts as started if it's awaited anywhere, or is stored where other code can get it. The
  event loop drops what a callback returns, so that doesn't count.
- A task is cut off if there's a chain of calls from main to its creation after which no wait can follow,
  not even in a handler. It's reported once, with the shortest such chain. That isn't looked for if the
  program has a `run_forever`, runs the event loop in several places, or also awaits main.
- A blocking call or a loop is reported once, with one chain of calls, however many tasks reach it. A
  call that's wrong in several ways is reported for each.
- An import is looked for beside its file, then in the folders above, each with its lib/, and then
  among all the given files. A file of her own never replaces `asyncio` or `time`.
- In a folder, names that begin with a dot are skipped. If any file can't be read, or a folder has no
  Python files, there's no report at all.
