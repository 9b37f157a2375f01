// A socket or a stream is checked in the same way, wherever she got it and however she passes it
// on.
import ./findings
import ./report
import ./samples { analysis_of }

// `source` is the rest of the program, which gives the connection to `use`.
fn report_on(statement: Str, source: Str) -> Text {
  analysis = analysis_of("async def use(c):| {statement}|import socket|{source}")
  problems = findings.find_all(analysis).filter(finding => finding.is_problem())
  report.show(analysis, problems).lines().filter(line => line.starts_with("main.py:2: ")).join("\n")
}

test "a socket's calls block, whether she made it or was handed it" {
  source = each(
    "c = socket.socket()",
    "c, address = server.accept()",
    "pair = server.accept(); c = pair[0]",
    "c = (lambda s: s.accept())(server)[0]",
    "c, _ = server.accept()[0].accept()",
    "c, _ = socket.create_server(('', 80)).accept()",
    "c, _ = await asyncio.get_event_loop().sock_accept(server)",
    "c = server.accept()[0].makefile('rwb', 0)",
    "c = server.dup()",
    "_, c = socket.socketpair()",
    "import ussl; c = ussl.wrap_socket(server)",
    "import ssl; c = ssl.SSLContext(x).wrap_socket(server)",
    "import ssl; c = ssl.create_default_context().wrap_socket(server)",
    "import socketpool; c = socketpool.SocketPool(radio).socket()",
  )

  method =
    each("accept", "recv", "recv_into", "recvfrom", "sendall", "read", "readline", "readinto")
  expect report_on(
    "c.{method}()",
    "server = socket.socket()|async def f():| {source}| await use(c)",
  ) == "main.py:2: blocking: socket.socket().{method} holds up every task until it returns"
}

// Each has a `use(c)` of a stream. Her board has one class for both ends.
const stream_sources: List<Text> = [
  "async def f(): await use(asyncio.StreamReader())",
  "async def f(): r, w = await asyncio.open_connection('hub', 80); await use(r)",
  "async def f(): pair = await asyncio.open_unix_connection('hub'); await use(pair[1])",
  "async def f(): r, w = await asyncio.wait_for(asyncio.open_connection(), 5); await use(w)",
  "async def f(): t = asyncio.create_task(asyncio.open_connection()); r, w = await t; await use(w)",
  "def dial(): return asyncio.open_connection()|async def f(): r, w = await dial(); await use(w)",
  "async def dial(): return await asyncio.open_connection()|async def f(): await use((await dial())[0])",
  "async def h(r, w): await use(r)|async def f(): await asyncio.start_server(h, '', 80)",
  "async def h(r, w): await use(w)|asyncio.create_task(asyncio.start_unix_server(client_connected_cb=h))",
  "async def f(): await asyncio.start_server(lambda r, w: use(w), '', 80)",
  "async def h(*ends): await use(ends[1])|async def f(): await asyncio.start_server(h, '', 80)",
  "class Web:| async def h(self, r, w): await use(w)| async def f(self): await asyncio.start_server(self.h)",
  "class Web:| async def __call__(self, r, w): await use(w)|async def f(): await asyncio.start_server(Web())",
]

const stream_waits: List<Text> = [
  "read",
  "readline",
  "readexactly",
  "readuntil",
  "readinto",
  "drain",
  "wait_closed",
]

test "a stream's waits have to be awaited, whether she made it or was handed it" {
  expect report_on("c.{each(stream_waits)}()", each(stream_sources))
    == "main.py:2: never awaited: this wait does nothing without `await`"
}

test "awaiting a stream is fine, but is no guaranteed pause" {
  source = each(stream_sources)
  expect report_on("c.write(await c.read()); await c.drain(); c.close()", source) == ""
  expect report_on("while True: await c.readline()", source)
    == "main.py:2: loop: use can go around this loop without pausing"
}

test "a server's waits have to be awaited, however she got it" {
  source = each(
    "async def f(): await use(await asyncio.start_server(h))",
    "async def f():| async with await asyncio.start_unix_server(h) as s: await use(s)",
    "async def f(): await use(await asyncio.wait_for(asyncio.start_server(h), 5))",
    "async def f(): t = asyncio.create_task(asyncio.start_server(h)); await use(await t)",
    "async def f(): await use(await asyncio.get_running_loop().create_server(h))",
    "s = asyncio.get_event_loop().run_until_complete(asyncio.start_server(h))|asyncio.run(use(s))",
  )

  wait = "c.{each("serve_forever", "wait_closed", "start_serving")}()"
  expect report_on(wait, source)
    == "main.py:2: never awaited: this wait does nothing without `await`"
  expect report_on("c.close(); await {wait}; await asyncio.create_task({wait})", source) == ""
}
