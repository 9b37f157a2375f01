# Notes

## Open questions
- Should a link to a folder fail the check, under rule 6? It isn't followed, and what's imported through
  it is listed as "Imported, but not checked", with no change to the exit code. A link to a .py file
  outside the folder does fail it.
- README's "What it can't see" lists stalls and dropped coroutines that pass with "No problems", against
  rules 3, 4, 5 and 7. Which of them does your code have? Each could be followed, at the price of more
  false alarms. The likeliest on a board are an interrupt's or a timer's handler, an import inside a task,
  `functools.partial`, and a class with `__await__`.
- Should awaiting the same sleep twice count as a pause, as in `tick = asyncio.sleep(1)` and then
  `while True: await tick`? It does now. CPython ends the task with an error, but MicroPython may spin.
- Should a line that can never run be reported, such as a `create_task` after the await of a helper that
  never returns? It isn't, since the task is never created.
- Should your own copy of a library hide that library's blocking calls? It does, since the copy is read
  instead. So with a lib/dht.py, `measure()` passes, as it blocks in native code.
- Should `select.poll().poll`, `queue.Queue().get` and a thread's lock count as blocking? They don't, since
  each can be used without waiting. A socket's calls do count, even after `setblocking(False)`.

## Rules that must always hold
1. Awaiting a helper gives the others a turn only if every way through that helper pauses.
2. Every loop that's reported comes with a complete circuit, which has no guaranteed pause on it.
3. If a task can go around a loop without pausing, I'm told, also when it's my own line failing that
   skips the pause.
4. A known blocking call in a task is reported, however many direct calls hide it.
5. If I create a task or a wait, and nothing starts or awaits it, I'm told.
6. My code is only read and never run, and a file that couldn't be read never passes the check.
7. A task that the end of main cuts off is reported, however many direct calls hide its creation.
8. A socket or a stream is checked in the same way whether I made it or was handed it.

## Other rules
- A `for` over a list or a range that can go around without pausing is only a note, since it ends.
- A wait that may be ready already isn't a guaranteed pause. That's one for an event, a lock, a queue or
  a task, or one that the check can't see into.
- Loops and blocking calls that only run at startup aren't reported, since they have nobody to freeze.
- Every async function counts as a task's code, even if nothing starts it. So does a callback that's
  given to the event loop or to `start_server`. A function that's handed to a thread doesn't.
- A helper "blocks everything" if it leads to a blocking call or to a loop that would be a problem,
  even if it also pauses. "Always pauses" means before it returns or yields: it may still raise first.
- A `while` or an `async for` that can go around without pausing is a problem. So is a `for` over an
  endless iterator, an iterator class of her own, a generator with a loop that might not end, or a
  generator expression, `enumerate`, `map` or the like over one of those. A `zip` is if all its arguments
  are. Other comprehensions aren't mentioned.
- Making a generator expression is never a pause, since nothing may ask it for an item.
- With several bases, a method is looked for in both MicroPython's order and CPython's.
- A `for` may run no times, unless its items are plainly there, as in `range(3)` or a tuple. A generator
  that was made earlier may have run out.
- `wait_for` is only as sure to pause as its argument. `gather` is sure to if its first argument is a
  coroutine and it's awaited at once.
- Any handler may catch what a line raises. But one for only a cancel or an asyncio timeout is taken to
  follow a pause, unless the program raises one itself, or the `try` awaits a task that may have ended.
- A decorator that wasn't given leaves its function as it is, and a context manager that wasn't given
  lets exceptions through.
- A socket's calls count as blocking, even after `setblocking(False)`. A socket from `accept`, `dup`,
  `makefile`, `socketpair`, `create_server`, `ssl` or a `SocketPool` is named `socket.socket()`, like one
  that I made.
- A coroutine counts as started if it's awaited anywhere, or is stored where other code can get it. The
  event loop drops what a callback returns, so that doesn't count. Nor does giving it to a sleep or a
  blocking call, or in place of a callback or a thread's function. `run_in_executor` needs no await.
- A task is cut off if there's a chain of calls from main to its creation after which no wait can follow,
  not even in a handler. It's reported once, with the shortest such chain.
- Main is the function that the event loop's last run is given, unless something also awaits it. That run
  is the program's only one, or is right in the top level of a last file and has none after it.
- A last file is one that runs the event loop, isn't boot.py, isn't imported, and imports no file of hers
  after it has begun calling her code or the event loop. Its top level counts as a main too, so a task
  that it creates after its last run is cut off.
- A blocking call or a loop is reported once, with one chain of calls, however many tasks reach it. A
  call that's wrong in several ways is reported for each.
- An import is looked for beside its file, then in the folders above, each with its lib/, and then
  among all the given files. A file of her own never replaces `asyncio` or `time`. It replaces another
  library only if it's found nearby and isn't inside a package. Otherwise it supplies the names that the
  catalog lacks.
- In a folder, names that begin with a dot are skipped. If any file can't be read, or a folder has no
  Python files, there's no report at all.
