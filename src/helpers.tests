import ./samples { analysis_of }

// Returns the verdict on the last function.
fn verdict(source: Str) -> Text {
  analysis = analysis_of(source)
  helper = classify(analysis).last() else panic("there's a function")
  match helper.verdict {
    :always_pauses => "always"
    :sometimes_pauses => "sometimes"
    :never_pauses => "never"
    :blocks(cause) => "blocks at {analysis.flow.labels[cause.step].line}"
  }
}

test "a helper is as sure to pause as what it awaits" {
  outer = "\nasync def outer(): await inner()"
  expect verdict("async def inner(): await asyncio.sleep(0)" + outer) == "always"
  expect verdict("async def inner(): x and await asyncio.sleep(0)" + outer) == "sometimes"
  expect verdict("async def inner(): await other()" + outer) == "sometimes"
  expect verdict("async def inner(): pass" + outer) == "never"
  expect verdict("async def inner(): return; await asyncio.sleep(0)" + outer) == "never"
  expect verdict("async def inner(): asyncio.sleep(0)" + outer) == "never"
}

test "a helper blocks if it leads to a blocking call or a loop that can spin" {
  outer = "\ndef middle(): inner()\nasync def outer(): await asyncio.sleep(0); middle()"
  expect verdict("def inner():\n  time.sleep(1)" + outer) == "blocks at 2"
  expect verdict("def inner():\n  while x: pass" + outer) == "blocks at 2"
  expect verdict("def inner():\n  for x in y: pass" + outer) == "always"
}

test "a plain function may return an async generator expression" {
  expect verdict("def readings(): return (await x async for x in y)") == "never"
}

test "an async generator always pauses only if it does before each item" {
  expect verdict("async def ticks():\n  while True: await asyncio.sleep(1); yield") == "always"
  expect verdict("async def ticks():\n  while True: yield; await asyncio.sleep(1)") == "sometimes"
}
