"""Copies ast's functions, statements and expressions into the types of syntax.stet."""
import ast

from stet import Action, Call, Clause, CollectionKind, Expr, Function, Operator, Parameter, Relation, Statement

OPERATORS = {
    ast.Add: Operator.add, ast.Sub: Operator.subtract, ast.Mult: Operator.multiply,
    ast.FloorDiv: Operator.floor_divide, ast.Mod: Operator.modulo, ast.RShift: Operator.shift_right,
}
RELATIONS = {
    ast.Eq: Relation.equal, ast.NotEq: Relation.unequal, ast.Lt: Relation.less,
    ast.LtE: Relation.at_most, ast.Gt: Relation.greater, ast.GtE: Relation.at_least,
    ast.In: Relation.member, ast.NotIn: Relation.not_member,
}
COLLECTION_KINDS = {
    ast.Tuple: CollectionKind.tuple, ast.List: CollectionKind.list, ast.Set: CollectionKind.set,
    ast.ListComp: CollectionKind.list, ast.SetComp: CollectionKind.set,
    ast.GeneratorExp: CollectionKind.generator,
}
UNSUPPORTED = {
    ast.Global: "`global`, to change a variable outside it",
    ast.Nonlocal: "`nonlocal`, to change a variable outside it",
    ast.While: "a `while` loop, which might never end on a cell that the recursion skips",
    ast.FunctionDef: "a function inside a function", ast.ClassDef: "a class",
    ast.Import: "`import`", ast.ImportFrom: "`import`", ast.Delete: "`del`", ast.Try: "`try`",
    ast.With: "`with`", ast.Match: "`match`", ast.Yield: "`yield`", ast.YieldFrom: "`yield`",
    ast.Await: "`await`", ast.NamedExpr: "`:=`", ast.Lambda: "a lambda that isn't a simple key",
}


def function(node, lines, imports):
    """`lines` are the file's, as bytes, and `imports` has the path of each name that it imports."""
    own = parameters(node.args)
    hidden = {each.name for each in own}
    annotation = f" -> {ast.unparse(node.returns)}" if node.returns else ""
    calls = [each for each in reachable(node.body) if isinstance(each, ast.Call)]
    return Function(
        name=node.name,
        parameters=own,
        body=block(node.body),
        header=f"def {node.name}({ast.unparse(node.args)}){annotation}:",
        docstring=None if ast.get_docstring(node) is None else as_written(node.body[0], lines),
        first_line=node.lineno,
        last_line=node.end_lineno,
        body_starts=[start(each) for each in node.body],
        returns=sorted((start(each), end(each)) for each in ast.walk(node) if isinstance(each, ast.Return)),
        reachable_calls=[start(call) for call in calls if getattr(call.func, "id", None) == node.name],
        imports=[(name, path) for name, path in imports.items() if name not in hidden],
        cache_lines=next(((each.lineno, each.end_lineno) for each in node.decorator_list), None),
    )


def parameters(args):
    def parameter(arg, default, is_keyword_only):
        return Parameter(arg.arg, is_keyword_only, optional(default), default and ast.unparse(default))

    positional = args.posonlyargs + args.args
    defaults = [None] * (len(positional) - len(args.defaults)) + args.defaults
    found = [parameter(arg, default, False) for arg, default in zip(positional, defaults)]
    return found + [parameter(arg, default, True) for arg, default in zip(args.kwonlyargs, args.kw_defaults)]


def start(node):
    return node.lineno, node.col_offset


def end(node):
    return node.end_lineno, node.end_col_offset


def as_written(node, lines):
    """Like ast.get_source_segment, which would split the whole file again for each function."""
    *whole, last = lines[node.lineno - 1:node.end_lineno]
    return b"".join([*whole, last[:node.end_col_offset]])[node.col_offset:].decode()


def reachable(nodes):
    """Like ast.walk, but leaves out what's never run. It mustn't share code with `block`, which it checks."""
    for node in nodes:
        if isinstance(node, ast.AST):
            yield node
            for field, part in ast.iter_fields(node):
                if field != "annotation":
                    yield from reachable(part if isinstance(part, list) else [part])
            if leaves_block(node):
                return


def leaves_block(node):
    if isinstance(node, ast.If):
        return any(map(leaves_block, node.body)) and any(map(leaves_block, node.orelse))
    return isinstance(node, (ast.Return, ast.Raise, ast.Break, ast.Continue))


def block(nodes):
    return [Statement(node.lineno, action(node)) for node in nodes if not isinstance(node, ast.Pass)]


def action(node):
    match node:
        case ast.Assign():
            return Action.assign(expressions(node.targets), expression(node.value))
        case ast.AnnAssign(value=ast.expr()):
            return Action.assign([expression(node.target)], expression(node.value))
        case ast.AugAssign():
            return Action.update(expression(node.target), operator(node.op), expression(node.value))
        case ast.Expr():
            return Action.evaluate(expression(node.value))
        case ast.Assert():  # Python may be told to skip it, so nothing is learned from it.
            return Action.evaluate(Expr.formatted(expressions([node.test, node.msg])))
        case ast.If():
            return Action.branch(expression(node.test), block(node.body), block(node.orelse))
        case ast.For():
            return Action.for_each(expression(node.target), expression(node.iter), block(node.body), block(node.orelse))
        case ast.Return():
            return Action.give_back(expression(node.value or ast.Constant(None)))
        case ast.Raise():
            return Action.stop(expressions([node.exc, node.cause]))
        case ast.Break() | ast.Continue():
            return Action.stop([])
    return Action.unsupported(describe(node))


def describe(node):
    return UNSUPPORTED.get(type(node), f"`{ast.unparse(node).splitlines()[0]}`")


def operator(node):
    return OPERATORS.get(type(node), Operator.other)


def optional(node):
    return None if node is None else expression(node)


def expressions(nodes):
    return [expression(node) for node in nodes if node is not None]


def expression(node):
    match node:
        case ast.Constant(value=value) if type(value) is int and value < 2**63:
            return Expr.whole(value)
        case ast.Constant(value=int() | float() | complex()):
            return Expr.other_number
        case ast.Constant():
            return Expr.other_constant(ast.unparse(node))
        case ast.Name():
            return Expr.variable(node.id)
        case ast.UnaryOp(op=ast.USub()):
            return Expr.negative(expression(node.operand))
        case ast.UnaryOp(op=ast.Not()):
            return Expr.opposite(expression(node.operand))
        case ast.UnaryOp():
            return Expr.binary(Operator.other, Expr.whole(0), expression(node.operand))
        case ast.BinOp():
            return Expr.binary(operator(node.op), expression(node.left), expression(node.right))
        case ast.BoolOp():
            return (Expr.all_of if isinstance(node.op, ast.And) else Expr.any_of)(expressions(node.values))
        case ast.Compare():
            links = list(map(comparison, [node.left, *node.comparators], node.ops, node.comparators))
            return links[0] if len(links) == 1 else Expr.all_of(links)
        case ast.IfExp():
            return Expr.choice(*expressions([node.test, node.body, node.orelse]))
        case ast.Call() if all(keyword.arg for keyword in node.keywords):
            keywords = [(keyword.arg, expression(keyword.value)) for keyword in node.keywords]
            callee, arguments = expression(node.func), expressions(node.args)
            return Expr.call(Call(callee, arguments, keywords, node.lineno, node.col_offset, ast.unparse(node)))
        case ast.Attribute():
            return Expr.attribute(expression(node.value), node.attr)
        case ast.Subscript(slice=ast.Slice() as part):
            return Expr.slice(expression(node.value), optional(part.lower), optional(part.upper), optional(part.step))
        case ast.Subscript():
            return Expr.index(expression(node.value), expression(node.slice))
        case ast.Tuple() | ast.List() | ast.Set():
            return Expr.display(COLLECTION_KINDS[type(node)], expressions(node.elts), ast.unparse(node))
        case ast.Dict():
            return Expr.display(CollectionKind.dict, expressions(node.keys + node.values), ast.unparse(node))
        case ast.ListComp() | ast.SetComp() | ast.GeneratorExp():
            return Expr.comprehension(COLLECTION_KINDS[type(node)], [expression(node.elt)], clauses(node))
        case ast.DictComp():
            return Expr.comprehension(CollectionKind.dict, expressions([node.key, node.value]), clauses(node))
        case ast.Lambda(args=ast.arguments([], [parameter], None, [], [], None, [])):
            return Expr.key_function(parameter.arg, expression(node.body))
        case ast.Starred():
            return Expr.starred(expression(node.value))
        case ast.JoinedStr():
            return Expr.formatted(expressions(node.values))
        case ast.FormattedValue():
            return Expr.formatted(expressions([node.value, node.format_spec]))
    return Expr.unsupported(describe(node))


def comparison(left, relation, right):
    if type(relation) in RELATIONS:
        return Expr.compare(RELATIONS[type(relation)], expression(left), expression(right))
    match right:
        case ast.Constant(value=None | True | False):
            return Expr.is_constant(expression(left))
    return Expr.unsupported("`is`, whose answer can change once results are shared")


def clauses(node):
    return [Clause(expression(each.target), expression(each.iter), expressions(each.ifs)) for each in node.generators]
