"""The Python side of reader.stet: copies ast's tree into the types of syntax.stet."""
import ast
import contextlib
import copy
import io
import re
import tokenize
import warnings

from reader_parts.names import (
    FUNCTIONS, SCOPES, declared, filled, identifiers, imported, mentions, names_set_by, path_of, top_level,
)
from reader_parts.rows import NAMED_TUPLES, called_class, declared_class
from reader_parts.tree import expression, function
from stet import CacheUse, Definition, Meaning, Module, Unreadable

CACHES = {"functools.cache", "functools.lru_cache"}
CACHE_MEMBERS = {"cache_clear", "cache_info", "cache_parameters", "__wrapped__"}

# `owner.member` or `getattr(owner, 'member')` in a string. Each group is the owner.
CACHE_USE = re.compile(
    r"""(?<![\w.])(?:([\w.]+)\s*)?\.\s*(?:{0})\b|(?:get|has)attr\(\s*([^,]*),\s*['"](?:{0})['"]\)?""".format("|".join(CACHE_MEMBERS))
)


# Stet takes a result of about 250 levels, and one of ast's nodes can become two.
MAX_DEPTH = 120


def parse(source):
    try:
        check_encoding(source)
        with warnings.catch_warnings():
            warnings.simplefilter("ignore")
            tree = ast.parse(source)
            compile(source, "source", "exec", dont_inherit=True)  # Finds errors that parsing doesn't.
        every_name = identifiers(tree)
        imports = {name: path for node in tree.body for name, path, _ in imported(node)}
        as_globals = list(set_as_globals(tree))
        caches = cache_names([*origins(tree), *((name, None) for each in as_globals for name in each.names)])
        lines = source.encode().splitlines(keepends=True)
        found = [each for node in tree.body for each in definitions(node, lines, imports, caches)]
        uses = list(cache_uses(tree, lines)) if caches else []
        return Module(found + as_globals, every_name, list(declared(tree)), sorted(set(filled(tree))), uses)
    except SyntaxError as error:
        raise Unreadable(error.lineno, error.msg)
    except ValueError as error:
        raise Unreadable(None, str(error))
    except (RecursionError, MemoryError):
        raise Unreadable(None, "the code is nested too deeply")


def check_encoding(source):
    """Python obeys a `coding:` comment in a file, but ast ignores one in text."""
    saved = source.encode()
    encoding, _ = tokenize.detect_encoding(io.BytesIO(saved).readline)
    with contextlib.suppress(UnicodeError, LookupError):
        if saved.decode(encoding) == source:
            return
    raise Unreadable(None, f"its `coding:` comment says {encoding}, but it has to be UTF-8")


def definitions(node, lines, imports, caches):
    def definition(meaning, statement=node):
        return Definition(names_set_by(statement), meaning, node.lineno, ast.unparse(statement), mentions(statement))

    match node:
        case _ if depth(node) > MAX_DEPTH:
            yield definition(Meaning.unsupported(f"is nested more than {MAX_DEPTH} levels deep"))
        case ast.FunctionDef(decorator_list=[_, *_]) if not has_only_cache(node, caches):
            yield definition(Meaning.unsupported("has a decorator"))
        case ast.FunctionDef() if node.args.vararg or node.args.kwarg:
            yield definition(Meaning.unsupported("takes `*` or `**` arguments"))
        case ast.FunctionDef(type_params=[_, *_]):
            yield definition(Meaning.unsupported("has type parameters"))
        case ast.FunctionDef():
            bare = copy.copy(node)
            bare.decorator_list = []  # A cache's arguments aren't checked, so they mustn't be run.
            yield definition(Meaning.function(function(node, lines, imports)), bare)
        case ast.ClassDef():
            yield definition(Meaning.class_(declared_class(node, imports)))
        case ast.Assign([ast.Name()], ast.Call(maker)) if path_of(maker, imports) in NAMED_TUPLES:
            yield definition(Meaning.class_(called_class(node.value, imports)))
        case ast.Assign() | ast.AnnAssign(value=ast.expr()) if sets_only_names(node):
            yield definition(Meaning.constant(expression(node.value)))
        case ast.Import() | ast.ImportFrom():
            for _, path, statement in imported(node):
                yield definition(Meaning.imported(path), statement)
        case _:
            yield definition(Meaning.unsupported("isn't a plain function or constant"))


def origins(node):
    """Each name that it sets, with the path that it's imported from, or None if it isn't imported."""
    match node:
        case ast.Import() | ast.ImportFrom():
            return [(name, path) for name, path, _ in imported(node)]
        case ast.Try() if all(map(imports_only_caches, node.body)):
            parts = node.body + node.orelse + node.finalbody  # A fallback for an old Python is never run.
        case ast.Module() | ast.If() | ast.Try():
            parts = ast.iter_child_nodes(node)
        case _:
            return [(name, None) for name in names_set_by(node)]
    return [origin for part in parts for origin in origins(part)]


def imports_only_caches(node):
    paths = {path for _, path, _ in imported(node)}
    return paths and paths <= CACHES | {"functools"}


def cache_names(settings):
    """The ways to write a cache, such as `remember` or `functools.cache`, by names that are never anything else."""
    modules = {name for name, _ in settings} - {name for name, path in settings if path != "functools"}
    functions = {name for name, _ in settings} - {name for name, path in settings if path not in CACHES}
    return functions | {path.replace("functools", name) for name in modules for path in CACHES}


def has_only_cache(node, caches):
    """A decorator that sets a name by `:=` can't be taken off."""
    match node.decorator_list:
        case [ast.Call(maker) as decorator] | [maker as decorator]:
            return ast.unparse(maker) in caches and not names_set_by(decorator)
    return False


def cache_uses(tree, lines):
    """They're in the file's order. Anything but a top-level function may be any that the file passes around."""
    nodes = list(ast.walk(tree))
    strings = [(node, text) for node, text in runnable_strings(nodes) if CACHE_USE.search(text)]
    found = [*uses_in_code(nodes), *(use for node, text in strings for use in uses_in_string(node, text, lines))]
    if not found:
        return

    names = [node for node in nodes if isinstance(node, ast.Name)]
    local = {name for node in nodes for name in local_names(node)}
    variables = {name.id for name in names if isinstance(name.ctx, ast.Store) and name not in local}
    not_passed = local | {node.func for node in nodes if isinstance(node, ast.Call)}
    not_passed |= {node.value for node in nodes if isinstance(node, ast.Attribute)}
    values = {name.id for name in names if isinstance(name.ctx, ast.Load) and name not in not_passed}
    values |= {word for _, text in strings for word in re.findall(r"\b\w+\b(?!\s*[.(])", text)}
    functions = {node.name for node in top_level(tree) if isinstance(node, FUNCTIONS)}
    passed = sorted(functions & values)
    for line, source, owner in sorted(found, key=lambda use: use[0]):
        match owner:
            case ast.Name(name) if owner not in local:
                yield CacheUse([name] + (passed if name in variables or name not in functions else []), source, line)
            case _:
                yield CacheUse(passed, source, line)


def uses_in_code(nodes):
    """The line and source of each use of a cache's name, and what it's used on, if that's written there."""
    for node in nodes:
        match node:
            case ast.Attribute(owner, member) | ast.Call(ast.Name("getattr" | "hasattr"), [owner, ast.Constant(member), *_]):
                if member in CACHE_MEMBERS:
                    yield node.lineno, ast.unparse(node), owner
            case ast.Call(ast.Name(maker) | ast.Attribute(attr=maker), paths) if maker in ("attrgetter", "methodcaller"):
                if any(CACHE_MEMBERS & set(str(path.value).split(".")) for path in paths if isinstance(path, ast.Constant)):
                    yield node.lineno, ast.unparse(node), None


def runnable_strings(nodes):
    """Any string may be run as code, unless it stands alone, as a docstring does."""
    alone = {node.value for node in nodes if isinstance(node, ast.Expr)}
    alone |= {part for node in alone if isinstance(node, ast.JoinedStr) for part in node.values}
    for node in nodes:
        if isinstance(node, ast.Constant) and isinstance(node.value, (str, bytes)) and node not in alone:
            saved = node.value.encode(errors="replace") if isinstance(node.value, str) else node.value
            yield node, saved.decode(errors="replace")


def uses_in_string(node, text, lines):
    """Like `uses_in_code`. `yard.best.cache_clear` has the name `best`, but may be anything."""
    for use in CACHE_USE.finditer(text):
        rows = range(node.lineno, node.end_lineno + 1)
        line = next((row for row in rows if use[0].encode() in lines[row - 1]), node.lineno)
        *fields, name = (use[1] or use[2] or "").split(".")
        yield line, use[0], ast.Name(name)
        if fields:
            yield line, use[0], None


def local_names(node):
    """If it's a function, the nodes in its body that name its own variables."""
    if not isinstance(node, (*FUNCTIONS, ast.Lambda)):
        return []
    body = [node.body] if isinstance(node, ast.Lambda) else node.body
    parts = [part for each in body for part in ast.walk(each)]
    own = {part.arg for part in ast.iter_child_nodes(node.args) if isinstance(part, ast.arg)}
    own |= {name for each in body for name in names_set_by(each)}
    own -= {name for part in parts if isinstance(part, ast.Global) for name in part.names}
    return [part for part in parts if isinstance(part, ast.Name) and part.id in own]


def set_as_globals(tree):
    """A function or a class can set the file's names too, by `global`."""
    for scope in ast.walk(tree):
        if isinstance(scope, SCOPES):
            for node in ast.walk(scope):
                if isinstance(node, ast.Global):
                    names = [name for each in scope.body for name in names_set_by(each) if name in node.names]
                    yield Definition(names, Meaning.unsupported("is set through `global`"), node.lineno, ast.unparse(node), [])


def depth(node):
    parts = [part for part in ast.iter_child_nodes(node) if not isinstance(part, ast.expr_context)]
    return 1 + max(map(depth, parts), default=0)


def sets_only_names(assignment):
    targets = assignment.targets if isinstance(assignment, ast.Assign) else [assignment.target]
    parts = (part for target in targets for part in ast.walk(target))
    return not any(isinstance(part, (ast.Subscript, ast.Attribute)) for part in parts)
