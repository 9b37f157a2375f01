import ./samples { program_of }

// Lists the findings in brief, as in "loop 2, note 5".
fn found(source: Str) -> Text {
  analysis = Analysis.of(program_of(source))
  find_all(analysis)
    .map(finding => {
      word = match finding.kind {
        :spinning_loop(_) => "loop"
        :finite_loop(_) => "note"
      }

      "{word} {analysis.flow.labels[finding.step].line}"
    })
    .join(", ")
}

test "a loop is reported only where a task can run it" {
  helper = "def poll():\n  while not ready(): pass\n"
  expect found(helper + "poll()\nwhile True: pass") == ""
  expect found(helper + "async def task(): poll()") == "loop 2"
  expect found(helper + "async def task(): await asyncio.to_thread(poll)") == ""
  expect found(helper + "async def a(): await b()\nasync def b(): poll(); await a()") == "loop 2"
}

test "a for loop is a note, and a comprehension isn't mentioned" {
  expect found("async def task():\n  for pin in pins: pin.off()\n  [x for x in y]") == "note 2"
}

test "a loop in a finally is reported once" {
  expect found("async def task():\n  try: f()\n  finally:\n    while x: pass") == "loop 4"
}

test "helpers that await each other pause only if one of them must" {
  task = "async def task():\n  while True: await a()\nasync def b(): await a()\n"
  expect found(task + "async def a():\n  if x: await b()") == "loop 2"
  expect found(task + "async def a():\n  if x: await b()\n  else: await asyncio.sleep(0)") == ""
}
