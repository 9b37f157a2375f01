import ./samples { analysis_of }

fn usage_of(analysis: Analysis) -> Usage {
  var in_drivers = Set<ScopeId>()
  for id in analysis.program.files[1].module..analysis.program.scopes.size {
    _ = in_drivers.add(id)
  }

  Usage.of(analysis, in_drivers)
}

// Lists the functions of led.py that her program uses.
fn used(source: Str, driver: Str) -> Text {
  analysis = analysis_of(source, [("lib/led.py", driver)])
  functions = usage_of(analysis).routines.keys().filter(id => id > analysis.program.files[1].module)
  functions.sorted().map(id => analysis.program.name_of(id)).join(" ")
}

test "her program has what it calls, starts or passes on, at any depth" {
  driver = "def on(): pass|async def blink(): on()|def start(): asyncio.create_task(blink())"
  expect used("from led import {each("*", "start, blink")}", driver) == ""
  expect used("import led|def unused(): led.on()", driver) == "on"
  expect used("import led|{each("asyncio.run(led.blink())", "app.job = led.blink")}", driver)
    == "on blink"
  expect used("import led|{each("led.start()", "unseen(led.start)")}", driver) == "on blink start"
}

test "a driver's top level counts if it's imported, apart from what only a script runs" {
  demo = "async def demo(): pass|"
  start = "asyncio.create_task(demo())"
  expect used("", demo + start) == ""
  expect used("import led", demo + start) == "demo"
  guard = each(`if __name__ == "__main__":`, `if "__main__" == __name__:`, "if False:")
  expect used("import led", "{demo}{guard} {start}") == ""
  expect used("import led", "{demo}{guard} pass|else: {start}") == "demo"
  expect used("import led", "{demo}if __name__ != '__main__': {start}") == "demo"
  expect used("from led import demo|if __name__ == '__main__': {start}", demo) == "demo"
}

test "an import runs the module and its package, and no other module in that" {
  analysis = analysis_of(
    each("import kit.led", "import kit.led as led", "from kit import led", "from kit.led import *"),
    [("lib/kit/__init__.py", ""), ("lib/kit/led.py", ""), ("lib/kit/demo.py", "")],
  )

  expect usage_of(analysis).routines.keys().sorted().map(id => analysis.program.file_of(id).name)
    == ["main.py", "lib/kit/__init__.py", "lib/kit/led.py"]
}

test "getattr opens what a module has, but not its demo or the modules that it imports" {
  analysis = analysis_of("import kit|getattr(kit, x)", [
    (
      "lib/kit.py",
      "import other|from led import *|class Kit:| def on(self): pass|if __name__ == '__main__':| def demo(): pass",
    ),
    ("lib/led.py", "def blink(): pass"),
    ("lib/other.py", "def beep(): pass"),
  ])

  names = usage_of(analysis).routines.keys().sorted().map(id => analysis.program.name_of(id))
  expect names.filter(name => name != "the top level") == ["Kit.on", "blink"]
}
