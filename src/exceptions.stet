// The kinds of exception that are told apart, and all that's decided by how a class is written.
//
// What a line *may* raise and a handler *may* catch goes by values, in facts/exceptions.stet. But a
// name stands for all that it's ever given, so what a handler is *sure* to catch goes by its words.
//
// An *abort* is an exception that's no `Exception`. An *interruption* is asyncio's own cancel or
// timeout, which usually only ends a pause.
import ./program { Program }
import ./syntax { Handler, Node }

// A class of hers has the kind of the one that it inherits from. An exit may end the program.
pub table ExceptionKind | class: Str          | is_abort: Bool | is_exit: Bool {
  ordinary              | "Exception"         | false          | false
  timeout               | "TimeoutError"      | false          | false
  cancel                | "CancelledError"    | true           | false
  exit                  | "SystemExit"        | true           | true
  ctrl_c                | "KeyboardInterrupt" | true           | true
  closing               | "GeneratorExit"     | true           | false
  base                  | "BaseException"     | true           | true
}

// These are followed as values. An ordinary one isn't, since nearly any line may raise it.
pub const special: List<ExceptionKind> = ExceptionKind.all.filter(kind => kind is not :ordinary)

// Goes by the last name, since a cancel is usually written as `asyncio.CancelledError`.
pub fn special_named(node: Node) -> ExceptionKind? {
  :variable(name) | :attribute(_, name) = node.shape else return none
  special.first_where(kind => kind.class == name)
}

// Whether one of a handler's classes is written as one that covers this kind.
pub fn is_written_for(class: Node, kind: ExceptionKind) -> Bool {
  special_named(class) is some(named) and (named == kind or named is :base)
}

// Whether the node names an exit's class, or a function such as `sys.exit`.
pub fn names_exit(node: Node) -> Bool {
  node.shape is :variable("exit") | :attribute(_, "exit")
    or (special_named(node) is some(kind) and kind.is_exit)
}

pub fn catches_everything(program: Program, handler: Handler) -> Bool {
  handler.classes.is_empty() or names_builtin(program, handler, :base)
}

pub fn catches_ordinary(program: Program, handler: Handler) -> Bool {
  catches_everything(program, handler) or names_builtin(program, handler, :ordinary)
}

pub fn catches_closing(program: Program, handler: Handler) -> Bool {
  catches_everything(program, handler) or names_builtin(program, handler, :closing)
}

// No value backs this up, so it takes a plain name. `errors.Exception` may be any class.
fn names_builtin(program: Program, handler: Handler, kind: ExceptionKind) -> Bool {
  handler.classes.any(class => program.nodes[class].shape is :variable(name) and name == kind.class)
}
