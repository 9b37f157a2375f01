import ./samples { program_of, program_with }

// Lists what the line that ends with `# ?` may do, apart from carrying on and raising.
fn marked_effects(program: Program) -> Text {
  facts = Facts.of(program)
  var found = Set<Text>()
  for id, node in program.nodes {
    if not program.file_of(node.scope).lines[node.line - 1].ends_with("# ?") { continue }
    for effect in facts.effects_of(id) {
      _ = found.add(match effect {
        :runs(function, _) => "runs line {program.scopes[function].line}"
        :pauses => "pauses"
        :may_pause(doubt) => doubt.name
        :blocks(name) => name.text()
        else => continue
      })
    }
  }

  found.keys().sorted().join(", ")
}

fn effects(source: Str) -> Text { marked_effects(program_of(source)) }

fn awaiting(expression: Str) -> Text {
  effects("async def helper(): pass\nasync def main(other):\n  await {expression}  # ?")
}

test "a library call is known under any of its names" {
  expect effects("import utime as t\nt.sleep_ms(5)  # ?") == "time.sleep_ms"
  expect effects("from time import sleep as nap\nnap(5)  # ?") == "time.sleep"
  expect effects("from time import *\nsleep(5)  # ?") == "time.sleep"
  expect effects("import urllib.request\nurllib.request.urlopen(x)  # ?")
    == "urllib.request.urlopen"
  expect effects("import dht\nsensor = dht.DHT22(4)\nsensor.measure()  # ?")
    == "dht.DHT22().measure"
  expect effects("input()  # ?") == "input"
}

test "a name of her own isn't mistaken for a library's" {
  expect effects("def input(): pass\ninput()  # ?") == "runs line 1"
  expect effects("def f(time):\n  time.sleep(1)  # ?") == ""
}

test "a function is followed through arguments, defaults and results" {
  expect effects("def f(a, b):\n  b()  # ?\nf(input, b=time.sleep)") == "time.sleep"
  expect effects("def f(b=time.sleep):\n  b()  # ?\nf(input)") == "input, time.sleep"
  expect effects("def f(): return time.sleep\ng = f()\ng()  # ?") == "time.sleep"
}

test "an async function runs when it's awaited, and not when it's called" {
  expect effects("async def helper(): pass\nhelper()  # ?") == ""
  expect awaiting("helper()") == "runs line 1"
}

test "only some waits are sure to pause" {
  expect awaiting("asyncio.sleep(0)") == "pauses"
  expect awaiting("asyncio.to_thread(time.sleep, 1)") == "pauses"
  expect awaiting("asyncio.create_task(helper())") == "pauses"
  expect awaiting("(task := asyncio.create_task(helper()))") == "tasks_done"
  expect awaiting("asyncio.gather(helper(), other)") == "pauses"
  expect awaiting("asyncio.gather(*other)") == "tasks_done"
  expect awaiting("asyncio.gather()") == "tasks_done"
  expect awaiting("asyncio.wait_for(helper(), 5)") == "runs line 1"
  expect awaiting("asyncio.Event().wait()") == "event_set"
  expect awaiting("other.publish()") == "unseen"
  expect awaiting("(other if x else asyncio.sleep(1))") == "pauses, unseen"
  expect awaiting("(undefined if x else asyncio.sleep(1))") == "pauses, unseen"
}

test "a decorator's wrapper runs, and other decorators leave a function alone" {
  wrapped = "def retry(f):\n  def wrapper(): f()\n  return wrapper\n@retry\ndef g(): pass\ng()  # ?"
  expect effects(wrapped) == "runs line 2"
  listed = "def task(f): return f\n@task\ndef a(): pass\n@task\ndef b(): pass\nb()  # ?"
  expect effects(listed) == "runs line 5"
  expect effects("@micropython.native\ndef f(): pass\nf()  # ?") == "runs line 2"
}

test "a function is followed into another file" {
  main = each(
    "import parts.pump|parts.pump.pulse()  # ?",
    "from parts import pump as p|p.pulse()  # ?",
    "from parts import *|pulse()  # ?",
  )

  program = program_with([
    ("main.py", main),
    ("parts/__init__.py", "from .pump import *"),
    ("parts/pump.py", "from . import *||def pulse(): pass"),
  ])

  expect marked_effects(program) == "runs line 3"
}

test "a file of hers is looked into, even if it has a library's name" {
  (file, source) = each(
    ("drivers/wifi.py", "import wifi\nwifi.connect()  # ?"),
    ("drivers/wifi.py", "from wifi import *\nconnect()  # ?"),
    ("network/link.py", "from network import link\nlink.connect()  # ?"),
    ("network/link.py", "from network.link import connect\nconnect()  # ?"),
  )

  program = program_with([("main.py", source), (file, "def connect(): pass")])
  expect marked_effects(program) == "runs line 1"
}

test "a library's own calls are still known beside a file of hers that has its name" {
  program = program_with([
    ("main.py", "from umqtt import simple|simple.MQTTClient().wait_msg()  # ?"),
    ("lib/umqtt/simple.py", "class MQTTClient:|  def wait_msg(self): pass"),
  ])

  expect marked_effects(program) == "umqtt.simple.MQTTClient().wait_msg"
}

test "a name from boot.py hides a builtin, and a library's * import hides that" {
  boot = "from time import sleep|def input(): pass"
  (main, expected) = each(
    ("input()  # ?", "runs line 2"),
    ("from machine import *|sleep(1)  # ?", "machine.sleep"),
    ("from gc import *|sleep(1)  # ?", "time.sleep"),
  )

  expect marked_effects(program_with([("boot.py", boot), ("main.py", main)])) == expected
}

const pump = """
  class Pump:
    def __init__(self, nap=time.sleep): self.nap = nap
    def pulse(self): pass
    @staticmethod
    def apply(action): return action
    @classmethod
    def make(cls): return cls()
    @property
    def level(self): pass
    @level.setter
    def level(self, value): pass
    def __call__(self): pass

  """

test "each kind of method is followed" {
  expect effects(pump + "Pump()  # ?") == "runs line 2"
  expect effects(pump + "p = Pump.make()\np.pulse()  # ?") == "runs line 3"
  expect effects(pump + "p = Pump()\np.nap(1)  # ?") == "time.sleep"
  expect effects(pump + "f = Pump().apply(input)\nf()  # ?") == "input"
  expect effects(pump + "p = Pump()\np.level  # ?") == "runs line 9"
  expect effects(pump + "p = Pump()\np.level = 1  # ?") == "runs line 11"
  expect effects(pump + "p = Pump()\np()  # ?") == "runs line 12"
}

test "an object is followed through fields, arguments and annotations" {
  bed = "class Bed:\n  def __init__(self, p): self.pump = None; self.pump = p\n  def f(self):\n"
  expect effects(pump + bed + "    self.pump.pulse()  # ?\nBed(Pump())") == "runs line 3"
  expect effects(pump + "def f(p: Pump):\n  p.pulse()  # ?") == "runs line 3"
}

test "a method is found in the right class" {
  base = "class A:\n  def step(self): pass\n  def run(self):\n    self.step()  # ?\n"
  child = "class B(A):\n  def step(self): pass\n"
  expect effects(base + child + "B().run()") == "runs line 6"
  expect effects(base + child) == "runs line 2, runs line 6"
  expect effects(pump + "class B(Pump):\n  def pulse(self):\n    super().pulse()  # ?")
    == "runs line 3"
  expect effects(pump + "class M: pass\nclass B(M, Pump): pass\nb = B()\nb.pulse()  # ?")
    == "runs line 3"
  expect effects("class E(asyncio.Event):\n  async def f(self):\n    await self.wait()  # ?")
    == "event_set"
}

test "with several bases, a method is looked for in CPython's order too" {
  base = "class A:\n  def step(self): pass\n"
  diamond = "class B(A): pass\nclass C(A):\n  def step(self): pass\nclass D(B, C): pass\nd = D()\n"
  expect effects(base + diamond + "d.step()  # ?") == "runs line 2, runs line 5"
  expect effects(
    base + "class B(A):\n  def step(self): pass\nclass D(B, A): pass\nd = D()\nd.step()  # ?"
  ) == "runs line 4"

  mixin = "class M:\n  def step(self):\n    super().step()  # ?\nclass D(M, A): pass\nD().step()"
  expect effects(base + mixin) == "runs line 2"
}

test "classes that inherit from each other don't hang the search" {
  expect effects("class A(B): pass\nclass B(A): pass\nA().missing()  # ?") == ""
}

test "an object is followed through a collection" {
  source = each(
    "for p in [Pump()]:",
    "all = []\nall.append(Pump())\nfor p in sorted(all):",
    "all = []\nall += [Pump() for _ in x]\nfor i, p in enumerate(all[1:]):",
    "for name, p in \{'a': Pump()}.items():",
    "all = \{}\nall[1] = Pump()\nif p := all.get(1):",
    "def two(): return Pump(), 1\np, n = two()\nif n:",
    "def pumps(): yield from [Pump()]\nfor p in pumps():",
  )

  expect effects("{pump}{source}\n  p.pulse()  # ?") == "runs line 3"
}

test "a list that other code holds may have anything in it" {
  source = "waits = [asyncio.sleep(1)]\nfill(waits)\nasync def f():\n  await waits[0]  # ?"
  expect effects(source) == "pauses, unseen"
}

test "a future that was made earlier may have finished" {
  future = each(
    "asyncio.gather(helper())",
    "asyncio.get_event_loop().run_in_executor(None, f)",
    "asyncio.ensure_future(helper())",
  )

  expect awaiting(future) == "pauses"
  expect awaiting("(kept := {future})") == "tasks_done"
  expect awaiting("asyncio.shield(other)") == "unseen"
}
