// A call that takes a coroutine is judged by what it does, and not by how it's spelled.
import ./samples { headlines }

const awaitables: List<Text> = [
  "rest()",
  "log()",
  "rest",
  "plain()",
  "asyncio.sleep(1)",
  "asyncio.Event().wait()",
  "asyncio.wait(tasks)",
  "asyncio.wait_for(log(), 5)",
  "nap()",
]

// `CALL` stands for the call, and `IT` for its awaitable.
fn report_on(use: Str, call: Str, awaitable: Str) -> Text {
  headlines("""
    import asyncio; loop = asyncio.get_event_loop()
    async def rest(): await asyncio.sleep(1)
    async def log(): asyncio.create_task(rest())
    def plain(): pass
    def nap(): return asyncio.sleep(1)
    def together(): return asyncio.gather()
    {use.replace("CALL", call.replace("IT", awaitable))}
    """)
}

const in_loop = "async def task():| while True: await CALL"

test "keywords in any order mean what the positions do" {
  (by_position, by_keyword) = each(
    ("asyncio.wait_for(IT, 5)", "asyncio.wait_for(timeout=5, fut=IT)"),
    ("asyncio.wait_for(IT, 5)", "asyncio.wait_for(fut=IT, timeout=5)"),
    ("asyncio.wait_for_ms(IT, 5)", "asyncio.wait_for_ms(timeout=5, aw=IT)"),
    ("asyncio.create_task(IT)", "asyncio.create_task(name='job', coro=IT)"),
    ("loop.create_task(IT, name='job')", "loop.create_task(name='job', coro=IT)"),
    ("asyncio.ensure_future(IT)", "asyncio.ensure_future(coro_or_future=IT)"),
    ("asyncio.shield(IT)", "asyncio.shield(arg=IT)"),
    ("asyncio.run(IT)", "asyncio.run(debug=True, main=IT)"),
    ("loop.run_until_complete(IT)", "loop.run_until_complete(future=IT)"),
  )

  use = each("CALL", in_loop, "async def task():| while True:|  try: await CALL|  except: pass")
  awaitable = each(awaitables)
  expect report_on(use, by_keyword, awaitable) == report_on(use, by_position, awaitable)
}

test "a new task pauses whoever awaits it, whichever call makes it" {
  call = each("asyncio.ensure_future(IT)", "asyncio.shield(IT)")
  awaitable = each(awaitables.filter(each => each is not "rest" | "plain()"))
  expect report_on(in_loop, call, awaitable)
    == report_on(in_loop, "asyncio.create_task(IT)", awaitable)
}

test "a future isn't made into a new task, so it may have finished" {
  future = each("asyncio.gather()", "together()", "loop.run_in_executor(None, plain)")
  expect report_on(in_loop, "asyncio.ensure_future(IT)", future).contains("main.py:8: loop:")
}
