import ./samples { program_with }

fn names_of(files: [ScopeId], program: Program) -> Text {
  files.map(file => program.file_of(file).name).join(" ")
}

test "a file comes after those that it imports, and otherwise by its place" {
  program = program_with([("z.py", ""), ("c.py", ""), ("b.py", "import z"), ("a.py", "import b")])
  expect names_of(Loading.of(program).order, program) == "z.py b.py a.py c.py"
}

test "every boot.py hands on, but only shares its names with a main.py beside it" {
  program = program_with([("boot.py", ""), ("main.py", ""), ("spare/boot.py", ""), ("app.py", "")])
  facts = Facts.of(program)
  files = program.files.map(file => file.module)
  expect names_of(files.filter(file => facts.loading.is_before_main(file)), program) == "boot.py"
  expect names_of(facts.file_runs.handing_on.keys().sorted(), program) == "boot.py spare/boot.py"
}
