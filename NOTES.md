# Notes

## Rules that must always hold
1. Awaiting a helper gives the others a turn only if every way through that helper pauses.
2. If a task can go around a loop without pausing, I'm told, whichever exception skips the pause. That
   includes my own line failing.
3. Every loop that's reported comes with a complete circuit, which has no guaranteed pause on it.
4. A known blocking call is reported, however many direct calls hide it, if it's in a task, a callback of the
   event loop or a handler that my board calls.
5. If I create a task or a wait, and nothing starts or awaits it, I'm told. That includes a task that the end of
   main cuts off, however many direct calls hide its creation.
6. A dataclass, a namedtuple or a `partial` hides nothing that an ordinary class or call would show. Nor does a
   socket or a stream that I was handed hide anything that one I made would.
7. My code is only read and never run. The check never passes with a Python file unread, even one that's behind a
   link to a folder.
8. If my promises are true, no hold-up is understated, however helpers, loops and exceptions split up its
   blocking calls.
9. A limit or a promise never hides a finding. At most, and only with `--limit`, it turns a blocking call or a loop
   into a note.
10. `--drivers` changes no finding on a line of my own files, and no verdict on a helper of mine.
11. The order of the PATHs never changes which problems are found, or the exit code.

## Other rules
### What's reported
- Every async function counts as a task's code, even if nothing starts it. So does a callback that's
  given, by position or keyword, to the event loop, `start_server`, `micropython.schedule` or a `umqtt`
  client's `set_callback`. So does any function that's given to a `Pin`'s `irq`, or to a `Timer` or its
  `init` or `callback`, from `machine` or `pyb`. A function that's handed to a thread doesn't.
- A blocking call that's itself the callback is reported where it's handed over, even at startup. That
  doesn't make the function that hands it over "block everything".
- A line that can never run isn't reported, such as one after a `return`. But a blocking call after the
  await of a helper that never returns is.
- A blocking call, a loop or a task that's cut off is reported once, with one chain of calls, however many
  lead to it. A call that's wrong in several ways is reported for each.
- A socket's `accept`, `connect`, `recv`, `recvfrom`, `recv_into`, `sendall`, `read`, `readline` and `readinto`
  count as blocking, even after `setblocking(False)`, and its other methods don't. A socket from `accept`, `dup`,
  `makefile`, `socketpair`, `create_server`, `ssl` or a `SocketPool` is named `socket.socket()`, like one that I made.

### Pauses and loops
- A wait that may be ready already isn't a guaranteed pause. That's one for an event, a lock, a queue or
  a task, or one that the check can't see into. Nor is making a generator expression, since nothing may ask it
  for an item.
- `wait_for` is only as sure to pause as its argument. `gather` is sure to if its first argument is a
  coroutine and it's awaited at once. So are `create_task`, `ensure_future` and `shield` of a coroutine or
  a wait, but not of a task or a future.
- A `for` that doesn't pause is a problem if it's over an endless iterator, an iterator class of my own, a
  generator with a loop that might not end, or a generator expression, `enumerate`, `map` or the like over one
  of those. A `zip` is if all its arguments are. Any other is a note, or isn't mentioned if it's a comprehension.
- A `for` may run no times, unless its items are plainly there, as in `range(3)` or a tuple. A generator
  that was made earlier may have run out. `enumerate`'s index may be 0, and `range(*x)` may be empty. So may a
  `range` of a global after a `*` import from a file that isn't checked, even through another `*` import.

### Exceptions
- Any handler may catch what a line raises. But one for only a cancel or an asyncio timeout is taken to
  follow a pause, unless the program raises asyncio's own class, or the `try` or its helpers may raise one
  at once. That's by awaiting a task or a kept future that may have ended, by a task's `result()`, or by
  raising my subclass. For a timeout, it's also by raising `TimeoutError` or by a socket's blocking call.
- Such a cancel gets past `except Exception`, and so do `sys.exit()` and a `raise` of anything else that's
  no `Exception`. Only a bare `except`, or one for `BaseException` or that kind of exception, catches it.

### Classes and decorators
- With several bases, a method is looked for in both MicroPython's order and CPython's.
- A field's `default_factory` runs wherever an object may be made without that argument.
- A decorator that wasn't given leaves its function as it is, and a context manager that wasn't given
  lets exceptions through.

### Coroutines and tasks that never start
- A coroutine counts as started if it's awaited anywhere, or is stored where other code can get it. The
  event loop drops what a callback returns, so that doesn't count. Nor does giving it to a sleep or a
  blocking call, or in place of a callback or a thread's function. `run_in_executor` needs no await.
- `any`, `all`, `sum`, `filter`, `map` and the like await none of their items. A coroutine that `map`,
  `filter` or a `key=` makes is reported at that call, unless something awaits or starts `map`'s items.
- A task is cut off if there's any chain of calls from main to its creation after which no wait can follow,
  not even in a handler.
- Main is the function that the event loop's last run is given, unless something also awaits it. That run
  is the only one that counts for its file, or for a file whose top level leads to it. Or else it's right in
  the top level of a last file, and has none after it.
- A last file is one that runs the event loop, isn't boot.py, isn't imported, and imports no file of mine
  after it has begun calling my code or the event loop. Its top level counts as a main too.

### Imports and boot.py
- A name that main.py's top level always imports, or defines by `def` or `class`, hides boot.py's, except on the
  top-level lines before that. A `*` import only does that for a library's known names. Any other name that both
  set stands for both. boot.py's functions see those shared names too, and the ones that only main.py sets.
- A file of my own never replaces `asyncio` or `time`. It replaces another library only if it's found nearby
  and isn't inside a package. Otherwise it supplies the names that the catalog lacks. So my own lib/dht.py is
  read, and it's its `dht_readinto` that blocks.
- A package comes before a file of the same name. A folder with no `__init__.py` doesn't end an import's search,
  so the import stands for both the folder and the module that's found after it.
- A file's folder is the same however its path is spelled. One that links put in several folders is in all of
  them, and its imports are looked for from each.

### Paths
- In a folder, names that begin with a dot are skipped. If a folder that I give has no Python files, there's no
  report at all.
- The files behind a link to a folder are read once, and go by their own names if I gave those too. A link to
  nothing is skipped, unless it's named like a Python file. One that can't be followed fails the check, and so
  does a .py file that's a link out of the folder.

### With `--limit`
- Half a microsecond rounds up, and a negative whole number is no time or no laps. A sleep of 0 is still a
  blocking call, so repeating it in an uncounted loop has no known end.
- `5 if cold else 30` is known, and so is a name that a `for` or an unpacking takes from a tuple or a list
  of known numbers.
- Only a `range` with one argument, written in the `for` itself, is counted. A tuple or a list with a `*x`
  in it isn't. A comprehension's `for` is counted like any other.
- A `while` may test its condition once more than it has laps. A lap in which it pauses isn't one of those
  promised, so the rest of that lap comes on top of them.
- A promise is a whole comment, and the spaces around its words don't matter. `1 laps` will do, and `2 lap`
  won't. A promise of laps is for the `while` or `for` statement on its line, or else for each `for` of
  the comprehensions there.
- A blocking call that's itself the callback is a hold-up of its own, with the arguments that it's handed.
- What only runs at startup is in no hold-up and never becomes a note, so its helper still "blocks
  everything".

### With `--drivers`
- A file is in FOLDER if it's really there, or if every name that it's found by leads through FOLDER to a
  link. So a link from FOLDER to files that I gave by their own names doesn't make drivers of them.
- My program is my own files, and all that they call, make a coroutine of, pass as an argument or import,
  at any depth. A `getattr` on a driver's class adds its methods, and one on a module adds its classes' too.
- My tasks are the async functions of my program, the callbacks that it hands over, any task's code in my
  own files, and all that those call.
- A driver's finding that my program runs into stays even if it's a note, and its chain of calls is from one of
  my tasks. A blocking call that my program hands over as a callback stays too.
- With `--limit`, a helper of mine can "block everything" by a driver's call that's only shown as a note.
  `Longest hold-up` is the longest in my tasks or through a blocking call that's shown.
