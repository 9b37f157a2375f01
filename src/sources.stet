// Reads the files and folders that the command line names.
import cli
import io
import ./program { Alias, Program }
import ./syntax { InvalidSource, Parser, ScopeId }

pub data Sources {
  program: Program,
  drivers: Set<ScopeId>,  // the scopes of those files
  failures: List<Text>,   // a message for each file or folder that couldn't be used
}

pub fn load(operands: [cli.File], driver_folders: [cli.File]) -> Sources {
  claim if result.failures.is_empty() {
    io.stat never failed
      and io.walk never failed
      and io.read never failed
      and Parser.parse never failed
  }

  var sources = Sources { program: Program.new(), drivers: Set(), failures: [] }
  var search = Search {}, seen = Seen {}
  for operand in operands {
    found = search.python_files(operand) catch e {
      sources.failures.push("{e.unquoted()}")
      continue
    }

    if found.is_empty() {
      sources.failures.push("{operand.text()}: there are no .py files here")
    }

    add_all(edit sources, edit seen, found)
  }

  // The links come last, so that a file goes by its own name if it has been given.
  while search.links.pop_front() is some((name, path)) {
    found = search.follow(name, path) catch e {
      sources.failures.push("{e.unquoted()}")
      continue
    }

    add_all(edit sources, edit seen, found)
  }

  for alias in search.aliases { sources.program.add_alias(alias) }
  for folder in driver_folders {
    drivers = search.modules_in(folder, seen) catch e {
      sources.failures.push("--drivers {e.unquoted()}")
      continue
    }

    if drivers.is_empty() {
      sources.failures.push("--drivers {folder.text()}: none of the checked files are here")
    }

    sources.drivers.extend(drivers)
  }

  sources
}

// `folders` has the first name of each folder that was found, by its device and inode.
type Search {
  folders: Map<(Int, Int), Text> = Map(),
  links: Deque<(Text, Path)> = Deque(),  // each may lead to a folder
  aliases: List<Alias> = [],
  paths: Map<Text, Path> = Map(),  // each file and each folder on the way to one, by its name
}

// Returns the name and path of the operand itself, or of each .py file in it if it's a folder.
fn Search.python_files(edit self, operand: cli.File) -> List<(Text, Path)> {
  @add_way_to(operand)
  some(stat) = io.stat(operand.path()) else return [(operand.text(), operand.path())]
  if stat.kind is not :folder { return [(operand.text(), operand.path())] }

  name = operand.text().trim_suffix("/")
  _ = @add_folder(name, stat)
  @walk(name, operand.path())
}

fn Search.add_way_to(edit self, operand: cli.File) {
  var place = operand.setting()
  for name in reverse operand.text().split('/').filter(each => not each.is_empty()) {
    @paths[place.trim_suffix("/")] = "{place}"
    if name is "." | ".." { return }
    place = place.parent_folder()
  }
}

// Returns the .py files behind the link, if it leads to a folder that hasn't been searched.
fn Search.follow(edit self, name: Str, link: Path) -> List<(Text, Path)> {
  path = link.any_links()
  is_new = io.stat(path) is some(stat) and stat.kind is :folder and @add_folder(name, stat)
  if not is_new { return [] }
  @paths[name] = path
  @walk(name, path)
}

// Returns whether the folder is new.
fn Search.add_folder(edit self, name: Str, stat: io.Stat) -> Bool {
  if @folders.get((stat.device, stat.inode)) is some(folder) {
    @aliases.push(Alias { name, folder })
    return false
  }

  @folders[(stat.device, stat.inode)] = name
  true
}

fn Search.walk(edit self, folder_name: Str, folder: Path) -> List<(Text, Path)> {
  var files = List<(Text, Path)>()
  for entry in io.walk(folder, below => not is_hidden(below)) {
    if is_hidden(entry.name) { continue }
    name = "{folder_name}/{entry.name}"
    if entry.stat.kind is :folder {
      _ = @add_folder(name, entry.stat)
      @paths[name] = entry.path
    } else if name.ends_with(".py") {
      files.push((name, entry.path))
      @paths[name] = entry.path
    } else if entry.stat.kind is :link {
      @links.push_back((name, entry.path))
    }
  }

  files
}

// Returns the scopes of the checked files that are in the folder, or are named by a link in it.
fn Search.modules_in(self, folder: cli.File, seen: Seen) -> List<ScopeId> {
  stat = io.stat(folder.path()) else fail io.error(folder.path(), :missing)
  if stat.kind is not :folder { fail io.error(folder.path(), :not_folder) }

  var inside = Set<Text>()
  for name, path in @paths {
    if io.is_within(path, folder.path()) { _ = inside.add(name) }
  }

  seen.modules.filter_map((name, module) => if is_below(name, inside) {
    some(module)
  } else {
    none
  })
}

fn is_below(name: Str, places: Set<Text>) -> Bool {
  var place = name
  while not places.has(place) {
    (parent, last) = place.cut_last('/')
    if last is none | some("..") { return false }
    place = parent
  }

  true
}

// That covers .git and .venv, and the ._main.py files that a Mac leaves on a board's drive.
fn is_hidden(relative: Str) -> Bool { relative.starts_with(".") or relative.contains("/.") }

// Operands may overlap. But a link that gives a file another name makes another module of it.
data Identity { device: Int, inode: Int, file_name: Text }

// `modules` has the scope of each file, by the name that it goes by.
data Seen { identities: Set<Identity> = Set(), modules: Map<Text, ScopeId> = Map() }

fn add_all(edit sources: Sources, edit seen: Seen, files: [(Text, Path)]) {
  claim if sources.failures.is_empty() {
    (old sources.failures).is_empty()
      and io.stat never failed
      and io.read never failed
      and Parser.parse never failed
  }

  for (name, path) in files {
    add_once(edit sources.program, edit seen, name, path) catch e {
      sources.failures.push(match e {
        io.Error(error) => "{error.unquoted()}"
        InvalidSource { line: some(line), message } => "{name}:{line}: {message}"
        InvalidSource { line: none, message } => "{name}: {message}"
      })
    }
  }
}

fn add_once(edit program: Program, edit seen: Seen, name: Str, path: Path) {
  file_name = name.split('/').last() else name
  if io.stat(path) is some(stat)
      and not seen.identities.add(Identity { device: stat.device, inode: stat.inode, file_name }) {
    return
  }

  seen.modules[name] = program.scopes.size
  program.add_file(name, io.read(path))
}
