// These tests call the real Python, in its sandbox.

fn parse(source: [u8]) -> Tree { Parser.parse(source, 0, 0) }

test "ids count on from the earlier files" {
  tree = Parser.parse("\nx = 7\n", 100, 20)
  expect tree.nodes[0] == Node { scope: 20, line: 2, shape: :constant(:integer(7)) }
  expect tree.nodes[1].shape == :assign(:variable("x"), 100)
}

test "each function, class and comprehension has a scope" {
  tree = parse("class A:\n  @property\n  def b(self): yield [x for x in y]\nasync def c(): pass")
  expect tree.scopes.map(scope => scope.kind)
    == [:module, :class_body, :getter, :comprehension, :function]
  expect tree.scopes[2].is_generator and tree.scopes[4].is_async
}

test "the source is never run" { expect parse("raise SystemExit(1)\n").scopes.size == 1 }

test "lines are decoded and split as Python does it" {
  source = concat(["# coding: latin-1\r\nx = 'umidit", [0xe0], "'\r\x0cy = 1"])
  expect parse(source).lines == ["# coding: latin-1", "x = 'umidità'", "\x0cy = 1"]
}

test "what Python wouldn't run is refused" {
  expect parse("x = 1\ndef f(:\n") fails InvalidSource { line: 2, .. }
  expect parse("def f():\n  await g()\n") fails InvalidSource { line: 2, .. }
  expect parse("while x:\n  def f(): break\n") fails InvalidSource { line: 2, .. }
  expect parse("x = 1\0") fails InvalidSource { .. }
  expect parse([0x23, 0xff]) fails InvalidSource { .. }
  expect parse("# coding: rot13\n") fails InvalidSource { .. }
  expect parse("x = 1" + " + 1".repeat(10_000)) fails InvalidSource { line: none, .. }
}

test "a tree as deep as Python allows is translated" {
  expect parse("x = 1" + " + 1".repeat(2900)).nodes.size > 5800
}

test "any bytes are parsed or refused" (source: List<u8>) {
  _ = parse(source) catch _ {}
}
