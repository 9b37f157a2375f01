import ./samples { program_of }

// Returns the words for what `except {classes}` is sure to catch.
fn sure_catches(classes: Str) -> Text {
  program = program_of("try: pass|except {classes}: pass")
  handlers = program.nodes.flat_map(node => {
    if node.shape is :try_except(_, own, _) { own } else { [] }
  })

  var caught = List<Str>()
  if catches_ordinary(program, handlers[0]) { caught.push("ordinary") }
  if catches_closing(program, handlers[0]) { caught.push("closing") }
  if catches_everything(program, handlers[0]) { caught.push("everything") }
  caught.join(" ")
}

test "a handler is sure to catch only what its plain names cover" {
  expect sure_catches(each("", "BaseException", "(OSError, BaseException)"))
    == "ordinary closing everything"
  expect sure_catches("Exception") == "ordinary" and sure_catches("GeneratorExit") == "closing"
  expect sure_catches(each("OSError", "SystemExit", "errors.Exception", "errors.BaseException"))
    == ""
}

test "an exit is known by its last name" {
  exit = each("sys.exit", "exit", "SystemExit", "builtins.KeyboardInterrupt", "BaseException")
  expect program_of(exit).nodes.any(node => names_exit(node))
  other = each("asyncio.CancelledError", "GeneratorExit", "TimeoutError", "Exception")
  expect not program_of(other).nodes.any(node => names_exit(node))
}
