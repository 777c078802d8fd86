"""Finds the names that code sets, reads, imports and fills."""
import ast
import functools

FUNCTIONS = (ast.FunctionDef, ast.AsyncFunctionDef)
SCOPES = (*FUNCTIONS, ast.ClassDef)


def identifiers(tree):
    names = (getattr(node, field, None) for node in ast.walk(tree) for field in ("id", "arg", "name", "asname"))
    return sorted({name for name in names if isinstance(name, str)})


def names_in(node):
    return [part.id for part in ast.walk(node) if isinstance(part, ast.Name)]


def mentions(node):
    read = [part for part in ast.walk(node) if isinstance(part, (ast.Name, ast.Attribute)) and isinstance(part.ctx, ast.Load)]
    return sorted({part.id if isinstance(part, ast.Name) else part.attr for part in read})


def names_set_by(node):
    """The names that it sets in the scope where it stands."""
    names, parts = [], ast.iter_child_nodes(node)
    match node:
        case ast.FunctionDef() | ast.AsyncFunctionDef() | ast.ClassDef():
            names, parts = [node.name], [part for part in parts if not isinstance(part, ast.stmt)]
        case ast.alias():
            names = [node.asname or node.name.split(".")[0]]
        case ast.Name(ctx=ast.Store() | ast.Del()):
            names = [node.id]
        case ast.ExceptHandler(name=str(name)) | ast.MatchAs(name=str(name)) | ast.MatchStar(name=str(name)):
            names = [name]
        case ast.MatchMapping(rest=str(name)):
            names = [name]
        case ast.comprehension():
            parts = node.ifs
        case ast.Lambda():
            parts = [node.args]
        case ast.AnnAssign(value=None):
            parts = [node.annotation]
    return names + [name for part in parts for name in names_set_by(part)]


def top_level(node):
    """Like ast.walk, but it's in the file's order, and doesn't enter a function, a class or an expression."""
    yield node
    if not isinstance(node, (*SCOPES, ast.expr)):
        for part in ast.iter_child_nodes(node):
            yield from top_level(part)


def declared(tree):
    """The file's names that `def`, `class` or a plain `import` sets, even under an `if`."""
    for node in top_level(tree):
        if isinstance(node, SCOPES):
            yield node.name
        elif isinstance(node, ast.Import):
            yield from names_set_by(node)


def filled(tree):
    """A method whose result isn't used is taken to change its owner."""
    for node in ast.walk(tree):
        match node:
            case ast.Subscript(owner, ctx=ast.Store()) | ast.Attribute(owner, ctx=ast.Store()) | ast.Expr(ast.Call(ast.Attribute(owner))):
                yield from names_in(owner)


def imported(node):
    """Each name that it imports, with its path and a statement that imports nothing else."""
    match node:
        case ast.Import():
            for alias in node.names:
                yield *names_set_by(alias), alias.name, ast.Import([alias])
        case ast.ImportFrom():
            is_all_of_functools = (node.level, node.module, node.names[0].name) == (0, "functools", "*")
            for alias in node.names + [ast.alias(name) for name in functools.__all__ if is_all_of_functools]:
                path = f"{'.' * node.level}{node.module or ''}.{alias.name}"
                yield *names_set_by(alias), path, ast.ImportFrom(node.module, [alias], node.level)


def path_of(node, imports):
    match node:
        case ast.Name(name):
            return imports.get(name)
        case ast.Attribute(ast.Name(owner), name) if owner in imports:
            return f"{imports[owner]}.{name}"
