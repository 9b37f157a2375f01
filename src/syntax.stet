// Python source as flat lists of nodes and scopes. syntax.py answers the port with Python's ast
// module, and rewrites the language's many forms into the few that are here.

// Positions in the lists of nodes and scopes. They count on from one file to the next.
pub type NodeId = Size
pub type ScopeId = Size

pub data Node { scope: ScopeId, line: Size, shape: Shape }

// Statements are nodes too, so `a if c else b` and an `if` statement are both a `branch`.
pub type Shape =
  | constant(value: Constant)
  | variable(identifier: Text)
  | attribute(owner: NodeId, member: Text)
  | item(owner: NodeId, key: NodeId)
  | collection(items: List<NodeId>, kind: CollectionKind)
  | spread(items: NodeId)  // `*x`, which stands for any number of items
  | comprehension(filler: NodeId, element: NodeId, kind: CollectionKind)
  | operation(operator: Operator, operands: List<NodeId>)
  | call(callee: NodeId, arguments: List<Argument>)
  | decorate(decorator: NodeId, decorated: NodeId)
  | awaiting(operand: NodeId)
  | yielding(operand: NodeId)
  | define(defined: ScopeId)                                   // a function, a lambda or a class
  | imported(dots: Size, path: List<Text>, below: List<Text>)  // `import a.b` is a, but runs b too
  | import_all(source: NodeId)
  | again(original: NodeId)    // the value of a node that has already run
  | first_part(items: NodeId)  // the same, for the first of the items that are being unpacked
  | iterator(source: NodeId, is_async: Bool)
  | next_item(source: NodeId, is_async: Bool)
  | enter(manager: NodeId, is_async: Bool)
  | leave(manager: NodeId, is_async: Bool)
  | assign(target: Target, value: NodeId)
  | delete(target: NodeId)
  | block(parts: List<NodeId>)  // has the value of its last part
  | suite(statements: List<NodeId>)
  | branch(condition: NodeId, if_true: NodeId, if_false: NodeId)
  | negation(operand: NodeId)
  | short_circuit(is_and: Bool, operands: List<NodeId>)
  | while_loop(condition: NodeId, body: NodeId, otherwise: NodeId)
  | for_loop(header: ForLoop)
  | try_except(body: NodeId, handlers: List<Handler>, otherwise: NodeId)
  | try_finally(body: NodeId, cleanup: NodeId)
  | with_body(body: NodeId, cleanup: NodeId)  // its cleanup is a `leave`
  | jump(kind: Jump, value: NodeId)

// True and False are the integers 1 and 0.
pub type Constant =
  | nothing
  | integer(value: Int)
  | number(is_zero: Bool, ten_millionths: Int)  // rounded down, and the largest Int if it has more
  | text(is_empty: Bool)
  | other(is_false: Bool)  // `...` or a complex number

// A set or a dict is hashed, and a generator expression is lazy.
pub type CollectionKind = list | tuple | hashed | lazy

// Operators differ here only in when they can raise an exception.
pub type Operator =
  | arithmetic  // + - * and the ordering comparisons, which suit any numbers
  | division
  | other  // such as **, &, `in` and slicing, which don't
  | equality
  | identity
  | format         // `{x}` in an f-string
  | number_format  // `{x:.1f}`, or another that suits any number
  | join           // the whole f-string
  | unchecked      // such as unpacking, which depends on more than the kinds of its operands
  | harmless

pub type Jump = returning | raising | breaking | continuing

pub type Target =
  | variable(identifier: Text)
  | attribute(owner: NodeId, member: Text)
  | item(owner: NodeId, key: NodeId)

pub data Argument { keyword: Text?, value: NodeId }

// `source` is an `iterator`, and `advance` is a `next_item` of it.
pub data ForLoop {
  form: LoopForm,
  source: NodeId,
  advance: NodeId,
  body: NodeId,
  otherwise: NodeId,
}

pub type LoopForm = statement | comprehension | generator_expression

// A bare `except` has no classes.
pub data Handler { line: Size, classes: List<NodeId>, name: Text?, body: NodeId }

pub data Scope {
  kind: ScopeKind,
  name: Text,
  parent: ScopeId?,
  line: Size,
  body: NodeId,
  is_async: Bool,
  is_generator: Bool,
  parameters: List<Parameter>,
  bases: List<NodeId>,
  fields: List<Field>,
  is_named_tuple: Bool,  // a call of `namedtuple` defines such a class too
  globals: List<Text>,
  nonlocals: List<Text>,
}

pub type ScopeKind =
  | module
  | class_body
  | comprehension
  | function
  | static_method
  | class_method
  | getter
  | setter

pub data Parameter { name: Text, kind: ParameterKind, default: NodeId?, annotation: NodeId? }

pub type ParameterKind =
  | positional(takes_keyword: Bool)
  | keyword_only
  | variadic(of_keywords: Bool)

// A name that a class's body annotates.
pub data Field { name: Text, kind: FieldKind, default: NodeId?, annotation: NodeId? }

// The last three are for an InitVar, a ClassVar and KW_ONLY.
pub type FieldKind = kept | passed_on | of_class | keywords_follow

// The first scope is the module's own. `script_only` has what's under `if __name__ == "__main__":`.
pub data Tree {
  nodes: List<Node>,
  scopes: List<Scope>,
  lines: List<Text>,
  script_only: List<NodeId>,
}

pub data InvalidSource { line: Size?, message: Text }

pub data Comment { line: Size, text: Text }

pub port Parser {
  parse(source: [u8], first_node: NodeId, first_scope: ScopeId) readonly -> Tree fails InvalidSource
  comments(lines: [Text]) readonly -> List<Comment> fails InvalidSource
}
