"""The Python side of syntax.stet. It parses the source, and never runs it."""
import ast
import contextlib
import importlib.util
import re
import sys
import threading
import tokenize
import warnings

from stet import (
    Argument, CollectionKind, Comment, Constant, Field, FieldKind, ForLoop, Handler, InvalidSource, Jump,
    LoopForm, Node, Operator, Parameter, ParameterKind, Scope, ScopeKind, Shape, Target, Tree,
)

METHOD_DECORATORS = {
    "staticmethod": ScopeKind.static_method,
    "classmethod": ScopeKind.class_method,
    "property": ScopeKind.getter,
    "cached_property": ScopeKind.getter,
    "getter": ScopeKind.getter,
    "setter": ScopeKind.setter,
}

FIELD_KINDS = {"InitVar": FieldKind.passed_on, "ClassVar": FieldKind.of_class, "KW_ONLY": FieldKind.keywords_follow}

COLLECTION_KINDS = {
    ast.List: CollectionKind.list,
    ast.ListComp: CollectionKind.list,
    ast.Tuple: CollectionKind.tuple,
    ast.Set: CollectionKind.hashed,
    ast.SetComp: CollectionKind.hashed,
    ast.DictComp: CollectionKind.hashed,
    ast.GeneratorExp: CollectionKind.lazy,
}

# The formats that suit both an int and a float.
NUMBER_FORMAT = re.compile(r"(.?[<>^=])?[-+ ]?[0-9]{0,4},?((\.[0-9]{1,3})?[eEfFgG%])?")

# The recursion limit and the warning filters belong to the whole process.
settings_lock = threading.Lock()


def parse(source, first_node, first_scope):
    with settings_lock, warnings.catch_warnings(action="ignore"):
        try:
            module = ast.parse(source)
            lines = importlib.util.decode_source(source).split("\n")
        except SyntaxError as error:
            raise InvalidSource(error.lineno if (error.lineno or 0) > 0 else None, printable(error.msg))
        except ValueError as error:
            raise InvalidSource(None, printable(str(error)))
        except (RecursionError, MemoryError):
            raise InvalidSource(None, "it's nested too deeply for Python's parser")

        translator = Translator(first_node, first_scope)
        with room_to_recurse():
            translator.visit(module)
        return Tree(translator.nodes, translator.scopes, [printable(line) for line in lines], translator.script_only)


def comments(lines):
    with settings_lock, warnings.catch_warnings(action="ignore"):
        try:
            tokens = tokenize.generate_tokens((line + "\n" for line in lines).__next__)
            return [Comment(token.start[0], token.string) for token in tokens if token.type == tokenize.COMMENT]
        except (SyntaxError, tokenize.TokenError) as error:
            raise InvalidSource(None, printable(f"its comments can't be read: {error}"))


@contextlib.contextmanager
def room_to_recurse():
    """The parser returns trees up to three times as deep as the limit, and a level takes several calls here."""
    limit = sys.getrecursionlimit()
    sys.setrecursionlimit(limit * 30)
    try:
        yield
    finally:
        sys.setrecursionlimit(limit)


def printable(text):
    return text.encode(errors="replace").decode()


def constant_of(value):
    if value is None:
        return Constant.nothing
    if isinstance(value, int) and abs(value) < 2**63:
        return Constant.integer(int(value))
    if isinstance(value, (int, float)):
        return Constant.number(value == 0, ten_millionths(value))
    return Constant.text(not value) if isinstance(value, (str, bytes)) else Constant.other(not value)


def ten_millionths(number):
    """Goes by the digits that were written, since the nearest float may be just below them."""
    if not 0 <= number < 2**63 // 10**7:
        return 0 if number < 0 else 2**63 - 1
    digits, _, exponent = repr(number).partition("e")
    whole, _, decimals = digits.partition(".")
    return int(whole + decimals) * 10**7 // 10 ** (len(decimals) - int(exponent or 0))


def operator_of(op):
    if isinstance(op, (ast.Div, ast.FloorDiv, ast.Mod)):
        return Operator.division
    if isinstance(op, (ast.Eq, ast.NotEq)):
        return Operator.equality
    if isinstance(op, (ast.Is, ast.IsNot)):
        return Operator.identity
    if isinstance(op, (ast.Add, ast.Sub, ast.Mult, ast.UAdd, ast.USub, ast.Lt, ast.LtE, ast.Gt, ast.GtE)):
        return Operator.arithmetic
    return Operator.other


def format_operator(field):
    match field:
        case ast.FormattedValue(format_spec=None):
            return Operator.format
        case ast.FormattedValue(_, -1, ast.JoinedStr([ast.Constant(spec)])) if NUMBER_FORMAT.fullmatch(spec):
            return Operator.number_format
    return Operator.unchecked


def last_name(node):
    return getattr(node, "id", None) or getattr(node, "attr", None)


def method_kind(decorator):
    return METHOD_DECORATORS.get(last_name(decorator))


def field_kind(annotation):
    if is_text(annotation):
        return FIELD_KINDS.get(annotation.value.split("[")[0].split(".")[-1], FieldKind.kept)
    return FIELD_KINDS.get(last_name(annotation.value if isinstance(annotation, ast.Subscript) else annotation), FieldKind.kept)


def is_text(node):
    return isinstance(node, ast.Constant) and isinstance(node.value, str)


def tuple_fields(node):
    """Returns the names and the types of a named tuple's fields, or none of them if they aren't written out."""
    if is_text(node):
        return [(name, None) for name in node.value.replace(",", " ").split()]
    if not is_plain_sequence(node):
        return []
    pairs = [each.elts if is_plain_sequence(each) and len(each.elts) == 2 else (each, None) for each in node.elts]
    return [(name.value, annotation) for name, annotation in pairs] if all(is_text(name) for name, _ in pairs) else []


def is_plain_sequence(node):
    return isinstance(node, (ast.Tuple, ast.List)) and not any(isinstance(item, ast.Starred) for item in node.elts)


def is_script_test(node):
    match node:
        case ast.Compare(ast.Name("__name__"), [ast.Eq()], [ast.Constant("__main__")]):
            return True
        case ast.Compare(ast.Constant("__main__"), [ast.Eq()], [ast.Name("__name__")]):
            return True
    return False


def deleted_parts(target):
    return [part for each in target.elts for part in deleted_parts(each)] if is_plain_sequence(target) else [target]


class Translator:
    """Each visit adds the nodes for one ast node, and returns the id of the outermost."""

    def __init__(self, first_node, first_scope):
        self.first_node, self.first_scope = first_node, first_scope
        self.nodes, self.scopes, self.script_only = [], [], []
        self.scope = None
        self.line = 1
        self.is_in_loop = False
        self.tuple_makers = {"namedtuple", "NamedTuple"}  # and what they're imported as

    def visit(self, node):
        outer_line, self.line = self.line, getattr(node, "lineno", self.line)
        result = getattr(self, "visit_" + type(node).__name__, self.visit_other)(node)
        self.line = outer_line
        return result

    def visit_other(self, node):
        self.refuse(f"{type(node).__name__} isn't supported")

    def refuse(self, message):
        raise InvalidSource(self.line, message)

    def visit_all(self, nodes):
        return [self.visit(node) for node in nodes if node is not None]

    def add(self, shape, scope=None):
        self.nodes.append(Node(self.scope if scope is None else scope, self.line, shape))
        return self.first_node + len(self.nodes) - 1

    def block(self, *parts):
        return self.add(Shape.block(list(parts)))

    def suite(self, statements):
        return self.add(Shape.suite(self.visit_all(statements)))

    def again(self, original):
        return self.add(Shape.again(original))

    def unknown(self, *operands):
        return self.add(Shape.operation(Operator.harmless, list(operands)))

    def visit_or_none(self, node):
        return self.visit(node) if node else self.add(Shape.constant(Constant.nothing))

    # Scopes

    def open_scope(self, kind, name, is_async=False, parameters=(), bases=()):
        scope = Scope(kind, name, self.scope, self.line, 0, is_async, False, list(parameters), list(bases), [], False, [], [])
        self.scopes.append(scope)
        self.scope = self.first_scope + len(self.scopes) - 1

    def close_scope(self, body):
        closed = self.scope
        self.update_scope(closed, body=body)
        self.scope = self.scope_at(closed).parent
        return closed

    def scope_at(self, scope):
        return self.scopes[scope - self.first_scope]

    def update_scope(self, scope, **fields):
        self.scopes[scope - self.first_scope] = self.scope_at(scope)._replace(**fields)

    def scope_outside_comprehensions(self):
        scope = self.scope
        while self.scope_at(scope).kind == ScopeKind.comprehension:
            scope = self.scope_at(scope).parent
        return scope

    def suite_in(self, statements, is_in_loop):
        outer, self.is_in_loop = self.is_in_loop, is_in_loop
        body = self.suite(statements)
        self.is_in_loop = outer
        return body

    def require_async(self, what):
        """A generator expression may await in any function, so comprehensions are let off."""
        scope = self.scope_at(self.scope)
        if not scope.is_async and scope.kind != ScopeKind.comprehension:
            self.refuse(f"'{what}' outside an async function")

    def visit_Module(self, node):
        self.open_scope(ScopeKind.module, "")
        return self.close_scope(self.suite(node.body))

    def visit_Global(self, node):
        self.scope_at(self.scope).globals.extend(node.names)
        return self.block()

    def visit_Nonlocal(self, node):
        self.scope_at(self.scope).nonlocals.extend(node.names)
        return self.block()

    # Definitions

    def named_type(self, annotation):
        return self.visit(annotation) if isinstance(annotation, (ast.Name, ast.Attribute)) else None

    def parameter(self, node, kind, default=None):
        annotation = self.named_type(node.annotation)
        return Parameter(node.arg, kind, self.visit(default) if default else None, annotation)

    def parameters(self, node):
        positional = node.posonlyargs + node.args
        kinds = [ParameterKind.positional(at >= len(node.posonlyargs)) for at in range(len(positional))]
        defaults = [None] * (len(positional) - len(node.defaults)) + node.defaults
        return [
            *[self.parameter(arg, kind, value) for arg, kind, value in zip(positional, kinds, defaults)],
            *[self.parameter(arg, ParameterKind.keyword_only, value) for arg, value in zip(node.kwonlyargs, node.kw_defaults)],
            *[self.parameter(arg, ParameterKind.variadic(arg is node.kwarg)) for arg in (node.vararg, node.kwarg) if arg],
        ]

    def function(self, kind, name, is_async, arguments, statements):
        parameters = self.parameters(arguments)
        self.open_scope(kind, name, is_async, parameters)
        body = self.suite_in(statements, is_in_loop=False)
        if not isinstance(statements[-1], (ast.Return, ast.Raise)):
            body = self.block(body, self.jump(Jump.returning))
        defined = self.close_scope(body)
        defaults = [parameter.default for parameter in parameters if parameter.default is not None]
        return self.block(*defaults, self.add(Shape.define(defined)))

    def bind_decorated(self, name, decorators, value):
        for decorator in reversed(decorators):
            value = self.add(Shape.decorate(self.visit(decorator), value))
        return self.bind(name, value)

    def visit_FunctionDef(self, node):
        kind = next(filter(None, map(method_kind, node.decorator_list)), ScopeKind.function)
        value = self.function(kind, node.name, isinstance(node, ast.AsyncFunctionDef), node.args, node.body)
        return self.bind_decorated(node.name, [each for each in node.decorator_list if not method_kind(each)], value)

    visit_AsyncFunctionDef = visit_FunctionDef

    def visit_Lambda(self, node):
        return self.function(ScopeKind.function, "lambda", False, node.args, [ast.Return(node.body, lineno=node.lineno)])

    def visit_ClassDef(self, node):
        bases = self.visit_all(node.bases)
        keywords = self.visit_all(keyword.value for keyword in node.keywords)
        is_named_tuple = any(last_name(base) in self.tuple_makers for base in node.bases)
        self.open_scope(ScopeKind.class_body, node.name, bases=[] if is_named_tuple else bases)
        self.update_scope(self.scope, is_named_tuple=is_named_tuple)
        defined = self.close_scope(self.suite_in(node.body, is_in_loop=False))
        value = self.block(*bases, *keywords, self.add(Shape.define(defined)))
        return self.bind_decorated(node.name, node.decorator_list, value)

    def named_tuple(self, call, arguments):
        """Defines the class that a call of `namedtuple` makes."""
        keywords = {keyword.arg: keyword.value for keyword in call.keywords}
        declared = tuple_fields(call.args[1] if len(call.args) > 1 else keywords.get("field_names"))
        given = next((argument.value for argument in arguments if argument.keyword == "defaults"), None)
        if is_plain_sequence(keywords.get("defaults")):
            defaults = self.nodes[given - self.first_node].shape.items
        else:
            defaults = [] if given is None else [self.items_of(self.again(given))] * len(declared)

        padded = ([None] * len(declared) + defaults)[len(defaults):]
        fields = [
            Field(printable(name), FieldKind.kept, default, self.named_type(annotation))
            for (name, annotation), default in zip(declared, padded)
        ]
        self.open_scope(ScopeKind.class_body, "namedtuple")
        self.update_scope(self.scope, fields=fields, is_named_tuple=True)
        return self.add(Shape.define(self.close_scope(self.block())))

    def visit_Import(self, node):
        bindings = []
        for alias in node.names:
            path = alias.name.split(".")
            module = self.add(Shape.imported(0, path, []) if alias.asname else Shape.imported(0, path[:1], path[1:]))
            bindings.append(self.bind(alias.asname or path[0], module))
        return self.block(*bindings)

    def visit_ImportFrom(self, node):
        bindings = []
        for alias in node.names:
            module = self.add(Shape.imported(node.level, node.module.split(".") if node.module else [], []))
            if alias.asname and alias.name in self.tuple_makers:
                self.tuple_makers.add(alias.asname)
            if alias.name == "*":
                bindings.append(self.add(Shape.import_all(module)))
            else:
                bindings.append(self.bind(alias.asname or alias.name, self.add(Shape.attribute(module, alias.name))))
        return self.block(*bindings)

    # Assignments

    def bind(self, name, value, scope=None):
        return self.add(Shape.assign(Target.variable(name), value), scope)

    def assign(self, target, value):
        match target:
            case ast.Name():
                return self.bind(target.id, value)
            case ast.Attribute():
                return self.add(Shape.assign(Target.attribute(self.visit(target.value), target.attr), value))
            case ast.Subscript():
                return self.add(Shape.assign(Target.item(self.visit(target.value), self.visit(target.slice)), value))
            case ast.Starred():
                return self.assign(target.value, self.add(Shape.collection([self.add(Shape.spread(value))], CollectionKind.list)))
        items = self.items_of(value)
        unpacking = self.add(Shape.operation(Operator.unchecked, []))
        return self.block(items, unpacking, *[self.assign(part, self.unpacked(items, at, part)) for at, part in enumerate(target.elts)])

    def unpacked(self, items, position, target):
        is_first = position == 0 and not isinstance(target, ast.Starred)
        return self.add(Shape.first_part(items)) if is_first else self.again(items)

    def visit_Assign(self, node):
        first, *others = node.targets
        if not others and is_plain_sequence(first) and is_plain_sequence(node.value) and len(first.elts) == len(node.value.elts):
            values = self.visit_all(node.value.elts)
            return self.block(*values, *[self.assign(part, self.again(value)) for part, value in zip(first.elts, values)])
        value = self.visit(node.value)
        return self.block(self.assign(first, value), *[self.assign(target, self.again(value)) for target in others])

    def visit_AnnAssign(self, node):
        value = self.visit(node.value) if node.value else None
        scope = self.scope_at(self.scope)
        if scope.kind == ScopeKind.class_body and isinstance(node.target, ast.Name):
            scope.fields.append(Field(node.target.id, field_kind(node.annotation), value, self.named_type(node.annotation)))
        return self.assign(node.target, value) if node.value else self.block()

    def visit_AugAssign(self, node):
        before = self.visit(node.target)
        after = self.add(Shape.operation(operator_of(node.op), [before, self.visit(node.value)]))

        # The target's own parts run only once.
        match self.nodes[before - self.first_node].shape:
            case Shape.attribute(owner, member):
                return self.add(Shape.assign(Target.attribute(self.again(owner), member), after))
            case Shape.item(owner, key):
                return self.add(Shape.assign(Target.item(self.again(owner), self.again(key)), after))
            case Shape.variable(name):
                return self.bind(name, after)
        return after

    def visit_NamedExpr(self, node):
        return self.bind(node.target.id, self.visit(node.value), self.scope_outside_comprehensions())

    def visit_Delete(self, node):
        targets = [part for target in node.targets for part in deleted_parts(target)]
        return self.add(Shape.suite([self.add(Shape.delete(target)) for target in self.visit_all(targets)]))

    # Control flow

    def visit_Expr(self, node):
        return self.visit(node.value)

    def visit_Pass(self, node):
        return self.block()

    def visit_If(self, node):
        condition, body = self.visit(node.test), self.suite(node.body)
        if is_script_test(node.test):
            self.script_only.extend(range(condition + 1, body + 1))
        return self.add(Shape.branch(condition, body, self.suite(node.orelse)))

    def visit_IfExp(self, node):
        return self.add(Shape.branch(*self.visit_all([node.test, node.body, node.orelse])))

    def visit_Match(self, node):
        subject = self.visit(node.subject)
        cases = []
        for case in node.cases:
            self.line = case.pattern.lineno
            always_matches = isinstance(case.pattern, ast.MatchAs) and case.pattern.pattern is None
            matches = self.add(Shape.constant(Constant.integer(1))) if always_matches else self.unknown()
            captures = self.captures(case.pattern, subject)
            condition = self.add(Shape.short_circuit(True, [matches, *self.visit_all([case.guard])]))
            cases.append((self.line, condition, self.block(*captures, self.suite(case.body))))

        rest = self.block()
        for self.line, condition, body in reversed(cases):
            rest = self.add(Shape.branch(condition, body, rest))
        self.line = node.lineno
        return self.block(subject, rest)

    def captures(self, pattern, value):
        """Returns the nodes that bind a pattern's names to the parts of a value that has already run."""
        def bound(name):
            return [self.bind(name, self.again(value))] if name else []

        def within(part, patterns):
            return [part, *[node for each in patterns for node in self.captures(each, part)]]

        match pattern:
            case ast.MatchAs(inner, name):
                return bound(name) + self.captures(inner, value)
            case ast.MatchStar(name) if name:
                return [self.assign(ast.Starred(ast.Name(name)), self.again(value))]
            case ast.MatchOr(patterns):
                return within(self.again(value), patterns)
            case ast.MatchSequence(patterns):
                return within(self.items_of(self.again(value)), patterns)
            case ast.MatchMapping(_, patterns, rest):
                return bound(rest) + within(self.items_of(self.again(value)), patterns)
            case ast.MatchClass(_, by_position, members, by_member):
                fields = [self.add(Shape.attribute(self.again(value), member)) for member in members]
                named = [node for field, each in zip(fields, by_member) for node in within(field, [each])]
                return within(self.unknown(), by_position) + named
        return []

    def visit_While(self, node):
        condition, body = self.visit(node.test), self.suite_in(node.body, is_in_loop=True)
        return self.add(Shape.while_loop(condition, body, self.suite(node.orelse)))

    def for_loop(self, form, iterable, is_async, make_body, otherwise):
        if is_async:
            self.require_async("async for")
        source = self.add(Shape.iterator(iterable, is_async))
        advance = self.add(Shape.next_item(self.again(source), is_async))
        return self.add(Shape.for_loop(ForLoop(form, source, advance, make_body(self.again(advance)), otherwise)))

    def visit_For(self, node):
        def make_body(item):
            return self.block(self.assign(node.target, item), self.suite_in(node.body, is_in_loop=True))

        is_async = isinstance(node, ast.AsyncFor)
        return self.for_loop(LoopForm.statement, self.visit(node.iter), is_async, make_body, self.suite(node.orelse))

    visit_AsyncFor = visit_For

    def visit_Try(self, node):
        result = self.suite(node.body)
        if node.handlers:
            handlers = [self.visit(handler) for handler in node.handlers]
            result = self.add(Shape.try_except(result, handlers, self.suite(node.orelse)))
        return self.add(Shape.try_finally(result, self.suite(node.finalbody))) if node.finalbody else result

    visit_TryStar = visit_Try

    def visit_ExceptHandler(self, node):
        classes = self.visit_all(node.type.elts if isinstance(node.type, ast.Tuple) else [node.type])
        binding = [self.bind(node.name, self.unknown())] if node.name else []
        return Handler(self.line, classes, node.name, self.block(*binding, self.suite(node.body)))

    def visit_With(self, node):
        is_async = isinstance(node, ast.AsyncWith)
        if is_async:
            self.require_async("async with")
        result = self.suite(node.body)
        for item in reversed(node.items):
            manager = self.visit(item.context_expr)
            entered = self.add(Shape.enter(manager, is_async))
            if item.optional_vars:
                result = self.block(self.assign(item.optional_vars, self.again(entered)), result)
            left = self.add(Shape.leave(self.again(manager), is_async))
            result = self.block(entered, self.add(Shape.with_body(result, left)))
        return result

    visit_AsyncWith = visit_With

    def jump(self, kind, value=None):
        return self.add(Shape.jump(kind, self.visit_or_none(value)))

    def visit_Return(self, node):
        return self.jump(Jump.returning, node.value)

    def visit_Raise(self, node):
        return self.block(*self.visit_all([node.cause]), self.jump(Jump.raising, node.exc))

    def visit_Assert(self, node):
        condition = self.visit(node.test)
        return self.add(Shape.branch(condition, self.block(), self.jump(Jump.raising, node.msg)))

    def visit_Break(self, node):
        if not self.is_in_loop:
            self.refuse(f"'{type(node).__name__.lower()}' outside a loop")
        return self.jump(Jump.breaking if isinstance(node, ast.Break) else Jump.continuing)

    visit_Continue = visit_Break

    # Expressions

    def visit_Constant(self, node):
        return self.add(Shape.constant(constant_of(node.value)))

    def visit_Name(self, node):
        return self.add(Shape.variable(node.id))

    def visit_Attribute(self, node):
        return self.add(Shape.attribute(self.visit(node.value), node.attr))

    def visit_Subscript(self, node):
        if isinstance(node.slice, ast.Slice):
            return self.add(Shape.operation(Operator.other, self.visit_all([node.value, node.slice])))
        return self.add(Shape.item(self.visit(node.value), self.visit(node.slice)))

    def visit_Slice(self, node):
        return self.unknown(*self.visit_all([node.lower, node.upper, node.step]))

    def visit_JoinedStr(self, node):
        return self.add(Shape.operation(Operator.join, self.visit_all(node.values)))

    def visit_FormattedValue(self, node):
        operator = format_operator(node)
        spec = node.format_spec if operator == Operator.unchecked else None
        return self.add(Shape.operation(operator, self.visit_all([node.value, spec])))

    def visit_BinOp(self, node):
        return self.add(Shape.operation(operator_of(node.op), self.visit_all([node.left, node.right])))

    def visit_UnaryOp(self, node):
        match node:
            case ast.UnaryOp(ast.Not()):
                return self.add(Shape.negation(self.visit(node.operand)))
            case ast.UnaryOp(ast.USub(), ast.Constant(int(value))):
                return self.add(Shape.constant(constant_of(-value)))
        return self.add(Shape.operation(operator_of(node.op), [self.visit(node.operand)]))

    def visit_BoolOp(self, node):
        return self.add(Shape.short_circuit(isinstance(node.op, ast.And), self.visit_all(node.values)))

    def visit_Compare(self, node):
        left, comparisons = self.visit(node.left), []
        for op, operand in zip(node.ops, node.comparators):
            right = self.visit(operand)
            comparisons.append(self.add(Shape.operation(operator_of(op), [left, right])))
            left = self.again(right)
        return self.add(Shape.short_circuit(True, comparisons))

    def items_of(self, iterable):
        return self.add(Shape.next_item(self.add(Shape.iterator(iterable, False)), False))

    def visit_Starred(self, node):
        return self.add(Shape.spread(self.items_of(self.visit(node.value))))

    def visit_List(self, node):
        return self.add(Shape.collection(self.visit_all(node.elts), COLLECTION_KINDS[type(node)]))

    visit_Tuple = visit_Set = visit_List

    def visit_Dict(self, node):
        """A dict is a collection of its keys and its values."""
        items = []
        for key, value in zip(node.keys, node.values):
            items += self.visit_all([key, value]) if key else [self.visit_Starred(ast.Starred(value))]
        return self.add(Shape.collection(items, CollectionKind.hashed))

    def visit_ListComp(self, node):
        form = LoopForm.generator_expression if isinstance(node, ast.GeneratorExp) else LoopForm.comprehension
        first_iterable = self.visit(node.generators[0].iter)
        self.open_scope(ScopeKind.comprehension, "")
        if isinstance(node, ast.DictComp):
            key, value = self.visit_all([node.key, node.value])
            element = self.block(key, value, self.add(Shape.short_circuit(True, [self.again(key), self.again(value)])))
        else:
            element = self.visit(node.elt)

        filler = element
        for index, clause in reversed(list(enumerate(node.generators))):
            for condition in reversed(clause.ifs):
                filler = self.add(Shape.branch(self.visit(condition), filler, self.block()))
            iterable = self.visit(clause.iter) if index else first_iterable
            filler = self.for_loop(
                form, iterable, bool(clause.is_async),
                lambda item: self.block(self.assign(clause.target, item), filler), self.block(),
            )
        self.close_scope(filler)
        return self.add(Shape.comprehension(filler, element, COLLECTION_KINDS[type(node)]))

    visit_SetComp = visit_DictComp = visit_GeneratorExp = visit_ListComp

    def visit_Call(self, node):
        callee = self.visit(node.func)
        arguments = [Argument(None, value) for value in self.visit_all(node.args)]
        for keyword in node.keywords:
            value = self.visit(keyword.value) if keyword.arg else self.visit_Starred(ast.Starred(keyword.value))
            arguments.append(Argument(keyword.arg, value))
        if last_name(node.func) in self.tuple_makers:
            return self.block(callee, *[argument.value for argument in arguments], self.named_tuple(node, arguments))
        return self.add(Shape.call(callee, arguments))

    def visit_Await(self, node):
        self.require_async("await")
        return self.add(Shape.awaiting(self.visit(node.value)))

    def yielding(self, value):
        scope = self.scope_outside_comprehensions()
        if self.scope_at(scope).kind in (ScopeKind.module, ScopeKind.class_body):
            self.refuse("'yield' outside a function")
        self.update_scope(scope, is_generator=True)
        return self.add(Shape.yielding(value))

    def visit_Yield(self, node):
        return self.yielding(self.visit_or_none(node.value))

    def visit_YieldFrom(self, node):
        relay = self.for_loop(LoopForm.comprehension, self.visit(node.value), False, self.yielding, self.block())
        return self.block(relay, self.unknown())
