// Reads the files and folders that the command line names.
import cli
import io
import ./program { Alias, Program }
import ./syntax { InvalidSource, Parser }

// `failures` has a message for each file that couldn't be added to the program.
pub data Sources { program: Program, failures: List<Text> }

pub fn load(operands: [cli.File]) -> Sources {
  claim if result.failures.is_empty() {
    io.stat never failed
      and io.walk never failed
      and io.read never failed
      and Parser.parse never failed
  }

  var sources = Sources { program: Program.new(), failures: [] }, search = Search {}
  var seen = Set<Identity>()
  for operand in operands {
    found = search.python_files(operand) catch e {
      sources.failures.push("{e.unquoted()}")
      continue
    }

    if found.is_empty() {
      sources.failures.push("{operand.text()}: there are no .py files here")
    }

    add_all(edit sources, edit seen, found)
  }

  // The links come last, so that a file goes by its own name if it has been given.
  while search.links.pop_front() is some((name, path)) {
    found = search.follow(name, path) catch e {
      sources.failures.push("{e.unquoted()}")
      continue
    }

    add_all(edit sources, edit seen, found)
  }

  for alias in search.aliases { sources.program.add_alias(alias) }
  sources
}

// `folders` has the first name of each folder that was found, by its device and inode.
type Search {
  folders: Map<(Int, Int), Text> = Map(),
  links: Deque<(Text, Path)> = Deque(),  // each may lead to a folder
  aliases: List<Alias> = [],
}

// Returns the name and path of the operand itself, or of each .py file in it if it's a folder.
fn Search.python_files(edit self, operand: cli.File) -> List<(Text, Path)> {
  some(stat) = io.stat(operand.path()) else return [(operand.text(), operand.path())]
  if stat.kind is not :folder { return [(operand.text(), operand.path())] }

  name = operand.text().trim_suffix("/")
  _ = @add_folder(name, stat)
  @walk(name, operand.path())
}

// Returns the .py files behind the link, if it leads to a folder that hasn't been searched.
fn Search.follow(edit self, name: Str, link: Path) -> List<(Text, Path)> {
  path = link.any_links()
  is_new = io.stat(path) is some(stat) and stat.kind is :folder and @add_folder(name, stat)
  if is_new { @walk(name, path) } else { [] }
}

// Returns whether the folder is new.
fn Search.add_folder(edit self, name: Str, stat: io.Stat) -> Bool {
  if @folders.get((stat.device, stat.inode)) is some(folder) {
    @aliases.push(Alias { name, folder })
    return false
  }

  @folders[(stat.device, stat.inode)] = name
  true
}

fn Search.walk(edit self, folder_name: Str, folder: Path) -> List<(Text, Path)> {
  var files = List<(Text, Path)>()
  for entry in io.walk(folder, below => not is_hidden(below)) {
    if is_hidden(entry.name) { continue }
    name = "{folder_name}/{entry.name}"
    if entry.stat.kind is :folder {
      _ = @add_folder(name, entry.stat)
    } else if name.ends_with(".py") {
      files.push((name, entry.path))
    } else if entry.stat.kind is :link {
      @links.push_back((name, entry.path))
    }
  }

  files
}

// That covers .git and .venv, and the ._main.py files that a Mac leaves on a board's drive.
fn is_hidden(relative: Str) -> Bool { relative.starts_with(".") or relative.contains("/.") }

// Operands may overlap. But a link that gives a file another name makes another module of it.
data Identity { device: Int, inode: Int, file_name: Text }

fn add_all(edit sources: Sources, edit seen: Set<Identity>, files: [(Text, Path)]) {
  claim if sources.failures.is_empty() {
    (old sources.failures).is_empty()
      and io.stat never failed
      and io.read never failed
      and Parser.parse never failed
  }

  for (name, path) in files {
    add_once(edit sources.program, edit seen, name, path) catch e {
      sources.failures.push(match e {
        io.Error(error) => "{error.unquoted()}"
        InvalidSource { line: some(line), message } => "{name}:{line}: {message}"
        InvalidSource { line: none, message } => "{name}: {message}"
      })
    }
  }
}

fn add_once(edit program: Program, edit seen: Set<Identity>, name: Str, path: Path) {
  file_name = name.split('/').last() else name
  if io.stat(path) is some(stat)
      and not seen.add(Identity { device: stat.device, inode: stat.inode, file_name }) {
    return
  }

  program.add_file(name, io.read(path))
}
