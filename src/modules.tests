import ./samples { program_with }

fn empty_files(names: [Str]) -> Program { program_with(names.map(name => (name, ""))) }

// Returns the file that `import name` finds, when it's in the first of these files.
fn found(files: [Str], name: Str) -> Text? {
  program = empty_files(files)
  modules = Modules.of(program)
  program.file_of(try modules.scope(try modules.find(0, name).last())).name
}

test "the nearest file of that name is found" {
  expect found(["a/b/main.py", "a/pump.py", "a/b/pump.py"], "pump") == "a/b/pump.py"
  expect found(["./main.py", "other/pump.py", "lib/pump.py"], "pump") == "lib/pump.py"
  expect found(["main.py", "pump/__init__.py"], "pump") == "pump/__init__.py"
  expect found(["main.py", "/media/board/pump.py"], "pump") == "/media/board/pump.py"
  expect found(["main.py", "drivers/__init__.py", "drivers/pump.py"], "pump") is none
}

test "a file can stand in for a library, but not for asyncio or from inside a package" {
  expect found(["main.py", "dht.py"], "dht") == "dht.py"
  expect found(["main.py", "lib/asyncio/__init__.py"], "asyncio") is none
  expect found(["net/__init__.py", "net/socket.py"], "socket") is none
  expect found(["net/__init__.py", "net/wifi.py", "wifi.py"], "wifi") == "wifi.py"
}

test "a bare folder is still found beside a file, but not beside another program's copy of it" {
  modules = Modules.of(empty_files(["a/main.py", "a/pump/x.py", "a/lib/pump.py", "b/lib/pump.py"]))
  expect modules.find(0, "pump").map(found => modules.scope(found)) == [none, some(2)]
  expect modules.find(0, "lib").size == 1
}
