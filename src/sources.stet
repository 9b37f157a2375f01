// Reads the files and folders that the command line names.
import cli
import io
import ./program { Program }
import ./syntax { InvalidSource, Parser }

// `failures` has a message for each file that couldn't be added to the program.
pub data Sources { program: Program, failures: List<Text> }

pub fn load(operands: [cli.File]) -> Sources {
  claim if result.failures.is_empty() {
    io.stat never failed
      and io.walk never failed
      and io.read never failed
      and Parser.parse never failed
  }

  var sources = Sources { program: Program.new(), failures: [] }, seen = Set<Identity>()
  for operand in operands {
    files = python_files(operand) catch e {
      sources.failures.push("{e.unquoted()}")
      continue
    }

    if files.is_empty() {
      sources.failures.push("{operand.text()}: there are no .py files here")
    }

    for (name, path) in files {
      add_once(edit sources.program, edit seen, name, path) catch e {
        sources.failures.push(match e {
          io.Error(error) => "{error.unquoted()}"
          InvalidSource { line: some(line), message } => "{name}:{line}: {message}"
          InvalidSource { line: none, message } => "{name}: {message}"
        })
      }
    }
  }

  sources
}

// Returns the name and path of the operand itself, or of each .py file in it if it's a folder.
fn python_files(operand: cli.File) -> List<(Text, Path)> {
  is_folder = io.stat(operand.path()) is some(stat) and stat.kind is :folder
  if not is_folder { return [(operand.text(), operand.path())] }

  io
    .walk(operand.path(), below => not is_hidden(below))
    .filter(entry => entry.name.ends_with(".py") and not is_hidden(entry.name))
    .filter(entry => entry.stat.kind is not :folder)
    .map(entry => ("{operand.text().trim_suffix("/")}/{entry.name}", entry.path))
}

// That covers .git and .venv, and the ._main.py files that a Mac leaves on a board's drive.
fn is_hidden(relative: Str) -> Bool { relative.starts_with(".") or relative.contains("/.") }

// Operands may overlap. But a link that gives a file another name makes another module of it.
data Identity { device: Int, inode: Int, file_name: Text }

fn add_once(edit program: Program, edit seen: Set<Identity>, name: Str, path: Path) {
  file_name = name.split('/').last() else name
  if io.stat(path) is some(stat)
      and not seen.add(Identity { device: stat.device, inode: stat.inode, file_name }) {
    return
  }

  program.add_file(name, io.read(path))
}
