// Reads the files and folders that the command line names.
import cli
import io
import ./program { Alias, Program }
import ./syntax { InvalidSource, Parser, ScopeId }

pub data Sources {
  program: Program,
  drivers: Set<ScopeId>,  // the scopes of those files
  failures: List<Text>,   // a message for each file or folder that couldn't be used
}

pub fn load(operands: [cli.File], driver_folders: [cli.File]) -> Sources {
  claim if result.failures.is_empty() {
    io.stat never failed
      and io.walk never failed
      and io.read never failed
      and Parser.parse never failed
  }

  home = io.real_path(".") catch e {
    return Sources { program: Program.new(), drivers: Set(), failures: ["{e.unquoted()}"] }
  }

  var sources = Sources { program: Program.new(home), drivers: Set(), failures: [] }
  var search = Search { home }, seen = Seen {}
  for operand in operands {
    found = search.python_files(operand) catch e {
      sources.failures.push("{e.unquoted()}")
      continue
    }

    if found.is_empty() {
      sources.failures.push("{operand.text()}: there are no .py files here")
    }

    add_all(edit sources, edit seen, found)
  }

  // The links come last, so that a file goes by its own name if it has been given.
  search.links.sort_by(link => link.name[..])
  var followed = 0
  while followed < search.links.size {
    followed += 1
    found = search.follow(search.links[followed - 1]) catch e {
      sources.failures.push("{e.unquoted()}")
      continue
    }

    add_all(edit sources, edit seen, found)
  }

  for alias in search.aliases { sources.program.add_alias(alias) }
  for folder in driver_folders {
    drivers = search.modules_in(folder, seen) catch e {
      sources.failures.push("--drivers {e.unquoted()}")
      continue
    }

    if drivers.is_empty() {
      sources.failures.push("--drivers {folder.text()}: none of the checked files are here")
    }

    sources.drivers.extend(drivers)
  }

  sources
}

// `name` is as she would write it. A file's place doesn't depend on that.
data Entry { name: Text, path: Path, place: Text }

type Search {
  home: Text,
  folders: Set<Text> = Set(),  // the places that have been searched
  links: List<Entry> = [],     // each may lead to a folder
  aliases: List<Alias> = [],
  paths: Map<Text, Path> = Map(),  // each file and each folder on the way to one, by its name
}

// Returns the operand itself, or each .py file in it if it's a folder.
fn Search.python_files(edit self, operand: cli.File) -> List<Entry> {
  stat = io.stat(operand.path()) else fail io.error(operand.path(), :missing)
  @add_way_to(operand)
  if stat.kind is :folder {
    return @walk(operand.text().trim_suffix("/"), operand.path())
  }

  folder = io.real_path("{operand.setting().parent_folder()}")
  [
    Entry {
      name: operand.text(),
      path: operand.path(),
      place: "{folder}/{file_name(operand.text())}",
    },
  ]
}

fn file_name(path: Str) -> Str { path.cut_last('/').1 else path }

fn Search.add_way_to(edit self, operand: cli.File) {
  start = if operand.text().starts_with("/") { "" } else { "{@home}/" }
  var way = operand.setting()
  for name in reverse operand.text().split('/').filter(each => not each.is_empty()) {
    @paths[way.trim_suffix("/")] = "{way}"
    has_name = way.split('/').any(part => part is not "" | ".")
    if has_name and is_folder("{way}") {
      @aliases.push(Alias { name: "{start}{way}", folder: io.real_path("{way}") })
    }

    if name is "." | ".." { return }
    way = way.parent_folder()
  }
}

fn is_folder(path: Path) -> Bool { io.stat(path)?.kind is some(:folder) }

// Returns the .py files behind the link, if it leads to a folder that hasn't been searched.
fn Search.follow(edit self, take link: Entry) -> List<Entry> {
  path = link.path.any_links()
  if not is_folder(path) { return [] }
  folder = io.real_path(path)
  @aliases.push(Alias { name: link.place, folder })
  if @folders.has(folder) { return [] }
  @paths[link.name] = path
  @walk(link.name, path)
}

fn Search.walk(edit self, folder_name: Str, folder: Path) -> List<Entry> {
  top = io.real_path(folder)
  _ = @folders.add(top)
  var files = List<Entry>()
  for found in io.walk(folder, below => not is_hidden(below)) {
    if is_hidden(found.name) { continue }
    entry = Entry {
      name: "{folder_name}/{found.name}",
      path: found.path,
      place: "{top}/{found.name}",
    }

    if found.stat.kind is :folder {
      _ = @folders.add(entry.place)
      @aliases.push(Alias { name: entry.place, folder: entry.place })
      @paths[entry.name] = entry.path
    } else if entry.name.ends_with(".py") {
      files.push(entry)
      @paths[entry.name] = entry.path
    } else if found.stat.kind is :link {
      @links.push(entry)
    }
  }

  files
}

// Returns the scopes of the checked files that were only found in the folder, or through a link
// in it.
fn Search.modules_in(self, folder: cli.File, seen: Seen) -> List<ScopeId> {
  stat = io.stat(folder.path()) else fail io.error(folder.path(), :missing)
  if stat.kind is not :folder { fail io.error(folder.path(), :not_folder) }

  var inside = Set<Text>()
  for name, path in @paths {
    if io.is_within(path, folder.path()) { _ = inside.add(name) }
  }

  files = seen.names.keys().filter(file => seen.names[file].all(name => is_below(name, inside)))
  files.map(file => seen.modules[file])
}

fn is_below(name: Str, places: Set<Text>) -> Bool {
  var place = name
  while not places.has(place) {
    (parent, last) = place.cut_last('/')
    if last is none | some("..") { return false }
    place = parent
  }

  true
}

// That covers .git and .venv, and the ._main.py files that a Mac leaves on a board's drive.
fn is_hidden(relative: Str) -> Bool { relative.starts_with(".") or relative.contains("/.") }

// Operands may overlap. But a link that gives a file another name makes another module of it.
data Identity { device: Int, inode: Int, file_name: Text }

// `names` has all that each file was found by.
data Seen { modules: Map<Identity, ScopeId> = Map(), names: Map<Identity, List<Text>> = Map() }

fn add_all(edit sources: Sources, edit seen: Seen, files: [Entry]) {
  claim if sources.failures.is_empty() {
    (old sources.failures).is_empty()
      and io.stat never failed
      and io.read never failed
      and Parser.parse never failed
  }

  for file in files {
    add_once(edit sources.program, edit seen, file) catch e {
      sources.failures.push(match e {
        io.Error(error) => "{error.unquoted()}"
        InvalidSource { line: some(line), message } => "{file.name}:{line}: {message}"
        InvalidSource { line: none, message } => "{file.name}: {message}"
      })
    }
  }
}

fn add_once(edit program: Program, edit seen: Seen, file: Entry) {
  stat = io.stat(file.path) else fail io.error(file.path, :missing)
  identity = Identity { device: stat.device, inode: stat.inode, file_name: file_name(file.name) }
  seen.names.get_or_insert(identity, []).push(file.name)
  if seen.modules.get(identity) is some(module) { return program.add_place(file.place, module) }

  seen.modules[identity] = program.scopes.size
  program.add_file(file.name, io.read(file.path), file.place)
}
