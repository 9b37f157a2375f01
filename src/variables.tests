import ./samples { program_of }

test "a variable belongs to the nearest scope that binds it" {
  program = program_of("""
    def outer(a):
      b = c = 1
      class Box:
        a = d = 2
        def method(self):
          global c
          nonlocal b
          b = c = 3
          return [(e := f) for f in a]
    """)

  variables = Variables.of(program)
  owners = ["a", "b", "c", "d", "e", "f"].map(name => variables.owner(program, 4, name))
  expect owners.map(id => program.scopes[id].name) == ["outer", "outer", "", "", "method", ""]
  expect owners[2] == 0 and owners[5] == 4
  expect variables.owner(program, 2, "a") == 2
}
