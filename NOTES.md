# Notes

## Open questions
- May a call that the check can't see into raise a `TimeoutError` or exit without pausing? It's taken not
  to. Otherwise nearly every loop with an `except asyncio.TimeoutError` would be reported.
- Should a demo's run count if it's in a function that's only called under `if __name__ == "__main__":`? It
  isn't written there, so it counts for every file. A run that is written there counts for its own file even
  when I only import that. Either can hide a task that never starts.

## Rules that must always hold
1. Awaiting a helper gives the others a turn only if every way through that helper pauses.
2. Every loop that's reported comes with a complete circuit, which has no guaranteed pause on it.
3. If a task can go around a loop without pausing, I'm told, whichever exception skips the pause. That
   includes my own line failing.
4. A known blocking call in a task is reported, however many direct calls hide it.
5. If I create a task or a wait, and nothing starts or awaits it, I'm told.
6. My code is only read and never run, and a file that couldn't be read never passes the check.
7. A task that the end of main cuts off is reported, however many direct calls hide its creation.
8. A socket or a stream is checked in the same way whether I made it or was handed it.
9. A handler that my board calls is checked like a callback of the event loop.
10. A dataclass, a namedtuple or a `partial` hides nothing that an ordinary class or call would show.
11. If a folder that I give links to another, the check never passes with that one's Python files unread.
12. If my promises are true, no hold-up is understated, however helpers, loops and exceptions split up its
    blocking calls.
13. A limit or a promise never hides a finding. At most, it turns a blocking call or a loop into a note.
14. Without `--limit`, my comments change no answer.
15. `--drivers` changes no finding on a line of my own files, and no verdict on a helper of mine.
16. The order of the PATHs never changes which problems are found, or the exit code.

## Other rules
- A `for` over a list or a range that can go around without pausing is only a note, since it ends.
- A wait that may be ready already isn't a guaranteed pause. That's one for an event, a lock, a queue or
  a task, or one that the check can't see into.
- Loops and blocking calls that only run at startup aren't reported, since they have nobody to freeze.
- Every async function counts as a task's code, even if nothing starts it. So does a callback that's
  given, by position or keyword, to the event loop, `start_server`, `micropython.schedule` or a `umqtt`
  client's `set_callback`. So does any function that's given to a `Pin`'s `irq`, or to a `Timer` or its
  `init` or `callback`, from `machine` or `pyb`. A function that's handed to a thread doesn't.
- A blocking call that's itself the callback is reported where it's handed over, even at startup. That
  doesn't make the function that hands it over "block everything".
- A line that can never run isn't reported, such as one after a `return`. But a blocking call after the
  await of a helper that never returns is.
- A helper "blocks everything" if it leads to a blocking call or to a loop that would be a problem,
  even if it also pauses. "Always pauses" means before it returns or yields: it may still raise first.
- A `while` or an `async for` that can go around without pausing is a problem. So is a `for` over an
  endless iterator, an iterator class of her own, a generator with a loop that might not end, or a
  generator expression, `enumerate`, `map` or the like over one of those. A `zip` is if all its arguments
  are. Other comprehensions aren't mentioned.
- Making a generator expression is never a pause, since nothing may ask it for an item.
- With several bases, a method is looked for in both MicroPython's order and CPython's.
- A `for` may run no times, unless its items are plainly there, as in `range(3)` or a tuple. A generator
  that was made earlier may have run out. `enumerate`'s index may be 0, and `range(*x)` may be empty.
- `wait_for` is only as sure to pause as its argument. `gather` is sure to if its first argument is a
  coroutine and it's awaited at once. So are `create_task`, `ensure_future` and `shield` of a coroutine or
  a wait, but not of a task or a future.
- Any handler may catch what a line raises. But one for only a cancel or an asyncio timeout is taken to
  follow a pause, unless the program raises asyncio's own class, or the `try` or its helpers may raise one
  at once. That's by awaiting a task or a kept future that may have ended, by a task's `result()`, or by
  raising my subclass. For a timeout, it's also by raising `TimeoutError` or by a socket's blocking call.
- Such a cancel gets past `except Exception`, and so do `sys.exit()` and a `raise` of anything else that's
  no `Exception`. Only a bare `except`, or one for `BaseException` or that kind of exception, catches it.
- A decorator that wasn't given leaves its function as it is, and a context manager that wasn't given
  lets exceptions through.
- A socket's calls count as blocking, even after `setblocking(False)`. A socket from `accept`, `dup`,
  `makefile`, `socketpair`, `create_server`, `ssl` or a `SocketPool` is named `socket.socket()`, like one
  that I made. `select.poll().poll`, `queue.Queue().get` and a thread's lock don't count as blocking.
- A field's `default_factory` runs wherever an object may be made without that argument.
- A coroutine counts as started if it's awaited anywhere, or is stored where other code can get it. The
  event loop drops what a callback returns, so that doesn't count. Nor does giving it to a sleep or a
  blocking call, or in place of a callback or a thread's function. `run_in_executor` needs no await.
- `any`, `all`, `sum`, `filter`, `map` and the like await none of their items. A coroutine that `map`,
  `filter` or a `key=` makes is reported at that call, unless something awaits or starts `map`'s items.
- A task is cut off if there's a chain of calls from main to its creation after which no wait can follow,
  not even in a handler. It's reported once, with the shortest such chain.
- Main is the function that the event loop's last run is given, unless something also awaits it. That run
  is the only one that counts for its file, or for a file whose top level leads to it. Or else it's right in
  the top level of a last file, and has none after it.
- A run that's written under `if __name__ == "__main__":` counts only for that file, for a main.py's boot.py,
  and for what those import at any depth. A task that's created at startup needs a run that counts for the
  file whose top level leads to it.
- A last file is one that runs the event loop, isn't boot.py, isn't imported, and imports no file of hers
  after it has begun calling her code or the event loop. Its top level counts as a main too, so a task
  that it creates after its last run is cut off.
- A blocking call or a loop is reported once, with one chain of calls, however many tasks reach it. A
  call that's wrong in several ways is reported for each.
- A `*` import from a file that isn't checked makes all the importer's global numbers unknown, even through
  another `*` import. So a `range` of one may be empty. One from a library that the check knows changes nothing.
- A main.py, and no other file, starts with the names of a checked boot.py beside it. A name that its top
  level always imports, or defines by `def` or `class`, is only its own, except on the top-level lines before
  that. A `*` import only does that for a library's known names. Any other name that both set stands for both.
- boot.py's functions see those shared names too, and the ones that only main.py sets.
- An import is looked for beside its file, then in the folders above, each with its lib/, and then
  among all the given files, where it stands for each that fits.
- A file of her own never replaces `asyncio` or `time`. It replaces another library only if it's found nearby
  and isn't inside a package. Otherwise it supplies the names that the catalog lacks. So my own lib/dht.py is
  read, and it's its `dht_readinto` that blocks.
- A folder with no `__init__.py` doesn't end that search. The import stands for both the folder and the
  module that's found after it.
- A package comes before a file of the same name. A file's folder is the same however its path is spelled.
  One that links put in several folders is in all of them, and its imports are looked for from each.
- In a folder, names that begin with a dot are skipped. If any file can't be read, or a folder has no
  Python files, there's no report at all.
- A link to a folder is followed wherever it leads. Its files are read once, and go by their own names if
  I gave those too. A link to nothing is skipped, unless it's named like a Python file. One that can't be
  followed fails the check, and so does a .py file that's a link out of the folder.

## Other rules, with `--limit`
- Half a microsecond rounds up, and a negative whole number is no time or no laps. A sleep of 0 is still a
  blocking call, so repeating it in an uncounted loop has no known end.
- `5 if cold else 30` is known, and so is a name that a `for` or an unpacking takes from a tuple or a list
  of known numbers. What a function returns is unknown, and so is `delays[0]`.
- Only a `range` with one argument, written in the `for` itself, is counted. A tuple or a list with a `*x`
  in it isn't. A comprehension's `for` is counted like any other.
- A `while` may test its condition once more than it has laps. A lap in which it pauses isn't one of those
  promised, so the rest of that lap comes on top of them.
- A promise is a whole comment, and the spaces around its words don't matter. `1 laps` will do, and `2 lap`
  won't. A promise of laps is for the `while` or `for` statement on its line, or else for each `for` of
  the comprehensions there.
- A blocking call that's itself the callback is a hold-up of its own, with the arguments that it's handed.
- What only runs at startup is in no hold-up and never becomes a note, so its helper still "blocks
  everything".

## Other rules, with `--drivers`
- A file is in FOLDER if it's really there, or if every name that it's found by leads through FOLDER to a
  link. So a link from FOLDER to files that I gave by their own names doesn't make drivers of them.
- My program is my own files, and all that they call, make a coroutine of, pass as an argument or import,
  at any depth. What a driver has under `if __name__ == "__main__":` isn't part of it.
- When my program makes a driver's object, its special methods are part of it. When it calls `getattr` on a
  driver's module, class or object, all of that one's functions are. A module's include its classes' methods.
- My tasks are the async functions of my program, the callbacks that it hands over, any task's code in my
  own files, and all that those call.
- A finding on a driver's line stays if my program runs into it, which means that it's one of these:
  - a blocking call or a loop in my tasks, even as a note. Its chain of calls is from one of them.
  - a blocking call that my program hands over as a callback.
  - a task that my program's main cuts off, or that my program creates with no run of the event loop.
  - a wait, a coroutine or a function that my program drops or fails to start, even as a note.
- With `--limit`, a driver's blocking call is judged by my tasks' hold-ups alone. My own lines and my
  helpers' verdicts still go by all of them, by rule 15. So a helper can "block everything" by a call that's
  only a note.
- `Longest hold-up` is the longest in my tasks or through a blocking call that's shown.
