import ./samples { program_of, program_with }

// Whether anything may raise on the line that ends with `# ?`.
fn marked_may_raise(program: Program) -> Bool {
  facts = Facts.of(program)
  raising = Raising.of(program, facts)
  for id, node in program.nodes {
    is_marked = program.file_of(node.scope).lines[node.line - 1].ends_with("# ?")
    if is_marked and raising.may_raise(id) { return true }
  }

  false
}

// The last line is the one that's asked about.
fn raises(source: Str) -> Bool { marked_may_raise(program_of("{source}  # ?")) }

test "a local has to be set on every route" {
  set = each("x = 1", "if c: x = 1| else: return", "with m: x = 1", "try: pass| finally: x = 1")
  expect not raises("def f(c, m):| {set}| x")
  unset = each("if c: x = 1", "for x in c: pass", "x = 1| del (c, x)", "try: x = 1| except: pass")
  expect raises("def f(c):| {unset}| x")
  expect raises("x = 0|def f():| x += 1") and not raises("x = 0|def f():| global x| x += 1")
}

test "a nested function can count on what was set before it was defined" {
  nested = "| def g():|  def h():|   x"
  expect not raises("def f(c):| x = 1" + nested) and raises("def f(c):| if c: x = 1" + nested)
}

test "a handler's variable is set only inside it" {
  handler = "def f():| e = 1| try: pass| except OSError as e:|  pass|"
  expect not raises(handler + "  e") and raises(handler + " e")
}

test "a global has to be set before the event loop runs" {
  task = "import asyncio\nasync def task():\n x  # ?\ndef go(): asyncio.run(task())\n"
  expect not marked_may_raise(program_of(task + each("x = 1", "if __name__: x = 1; go()")))
  expect marked_may_raise(program_of(task + each("", "go(); x = 1", "if c: x = 1\ngo()")))
}

test "a global that's set only when its file is the main one isn't there for an importer" {
  source = "import asyncio|def f():| x  # ?|if c: x = 1; asyncio.run(g())"
  expect marked_may_raise(program_with([("main.py", "import pump"), ("pump.py", source)]))
}

test "a star import sets the names that its module has" {
  (name, is_missing) = each(("level", false), ("sleep", false), ("levle", true))
  program = program_with([
    ("main.py", "from config import *|def f():| {name}  # ?"),
    ("config.py", "from asyncio import *|from main import *|level = 1"),
  ])

  expect marked_may_raise(program) == is_missing
}

test "main.py can count on what boot.py always sets, unless either deletes it" {
  (boot, main, is_missing) = each(
    ("x = 1", "", false),
    ("import asyncio|if c: x = 1; asyncio.run(g())", "", true),
    ("x = 1", "del x", true),
    ("def g():| global x| del x", "x = 1", true),
  )

  program = program_with([("boot.py", boot), ("main.py", "{main}|def f():| x  # ?")])
  expect marked_may_raise(program) == is_missing
}

test "an operator is plain only if it suits all that its operands may be" {
  values = "n = 3|n = 0.5|level = None|level = 1|name = 'basil'|"
  plain = each("n * -n < 2", "level == name", "f'\{n:5.1f} \{level!r}'", "not level", "\{n: name}")
  expect not raises(values + plain)
  expect raises(values + each("level + 1", "f'\{level:.1f}'", "f'\{n:d}'", "n << 1", "1 in n"))
  expect raises(values + each("\{[n]}", "a, b = name", "[*level]", "[*(x for x in name)]"))
}

test "a key that's missing gives None" { expect raises("level = \{1: 2}.get(3)|level + 1") }

test "anything can be printed, unless a class of hers says how" {
  expect not raises("thing = unknown()|f'\{thing}'")
  own = "class Pump:| def __repr__(self): pass|"
  expect raises(own + "thing = unknown()|f'\{thing}'") and not raises(own + "f'\{1}'")
}

test "a call of hers needs arguments that fit" {
  helper = "def f(a, /, b=1, *, c): pass|def g(*rest, **named): pass|"
  expect not raises(helper + each("f(1, c=2)", "f(1, 2, c=3)", "f(1, c=2, b=3)", "g(1, 2, rest=3)"))
  expect raises(helper + each("f(1)", "f(a=1, c=2)", "f(1, 2, 3)", "f(1, 2, b=2, c=3)", "g(*[])"))
  expect raises("f = None|f()")
}

test "a library call is plain only with the arguments that it's listed with" {
  task = "async def job(): pass|async def task():| level = None| "
  expect not raises(task + each("print(level, end='')", "await asyncio.sleep(0.5)", "len([1])"))
  expect raises(task + each("print(colour=1)", "await asyncio.sleep(level)", "len(level)"))
  expect raises(task + each("range(0.5)", "asyncio.create_task(job)", "sorted([1, level])"))
}

test "only a new coroutine is sure to be awaitable" {
  task = "async def job(): pass|def plain(): pass|kept = job()|async def task():| await "
  expect not raises(task + each("job()", "asyncio.wait_for(job(), 5)", "asyncio.gather(job())"))
  expect raises(task + each("plain()", "job", "kept", "asyncio.wait_for(kept, 5)"))
}

test "a recursion may be too deep" {
  expect raises("def a(): [b() for _ in 'x']|def b():| a()")
  expect not raises("def a(): a()|def b():| a()")
}

const pump = """
  class Pump:
    def __init__(self, level=1):
      self.level = level
      if level: self.late = 1
    def off(self): pass
    def selfless(): pass
    @property
    def fixed(self): return 1
  class Child(Pump):
    def __init__(self): pass
  pump = Pump()

  """

test "an attribute has to be in the class, or always be set by its __init__" {
  expect not raises(pump + each("pump.level += 1", "pump.off()", "pump.fixed", "Child().off()"))
  expect raises(
    pump + each("pump.levle", "pump.late", "Child().level", "del pump.level|pump.level")
  )
  expect raises(pump + each("pump.selfless()", "pump.fixed = 2", "pump = None|pump.off()"))
  expect raises(pump + each("Pump(1, 2)", "with pump: pass", "(1,).append(2)"))
}

test "an object may lack a field until its __init__ ends" {
  initializer = "class Pump:| def __init__(self):|  "
  expect not raises(initializer + "self.level = 1") and raises(initializer + "self.show()")
}

test "a dataclass's arguments replace its defaults" {
  config = "from dataclasses import dataclass|@dataclass|class Config:| period: int = 5|"
  expect not raises(config + "c = Config()|c.period + 1")
  expect raises(config + "c = Config(None)|c.period + 1")
}
