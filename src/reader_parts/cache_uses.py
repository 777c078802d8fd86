"""Finds the code that only works on a function that has a cache, and which functions that may be."""
import ast
import re

from reader_parts.names import FUNCTIONS, names_set_by, top_level
from stet import CacheUse

CACHE_MEMBERS = {"cache_clear", "cache_info", "cache_parameters", "__wrapped__"}

# `owner.member` or `getattr(owner, 'member')` in a string. Each group is the owner.
CACHE_USE = re.compile(
    r"""(?<![\w.])(?:([\w.]+)\s*)?\.\s*(?:{0})\b|(?:get|has)attr\(\s*([^,]*),\s*['"](?:{0})['"]\)?""".format("|".join(CACHE_MEMBERS))
)


def cache_uses(tree, lines):
    """Each use, in the file's order, with the top-level names whose cache it may be.

    A top-level function's name means just that function. Anything else, such as a variable or a field,
    may hold any function that the file passes around.
    """
    nodes = list(ast.walk(tree))
    strings = [(node, text) for node, text in runnable_strings(nodes) if CACHE_USE.search(text)]
    found = [*uses_in_code(nodes), *(use for node, text in strings for use in uses_in_string(node, text, lines))]
    if not found:
        return

    # Each place where a name is written means either a function's own variable or one of the file's.
    local_nodes = {name for node in nodes for name in local_names(node)}
    file_nodes = [node for node in nodes if isinstance(node, ast.Name) and node not in local_nodes]

    functions = {node.name for node in top_level(tree) if isinstance(node, FUNCTIONS)}
    passed_around = sorted(functions & (values_in_code(file_nodes, nodes) | values_in_strings(strings)))
    never_reassigned = functions - {node.id for node in file_nodes if isinstance(node.ctx, ast.Store)}
    for line, source, owner in sorted(found, key=lambda use: use[0]):
        match owner:
            case ast.Name(name) if owner not in local_nodes:
                yield CacheUse([name] if name in never_reassigned else [name, *passed_around], source, line)
            case _:
                yield CacheUse(passed_around, source, line)


def uses_in_code(nodes):
    """The line and source of each use of a cache's name, and what it's used on, if that's written there."""
    for node in nodes:
        match node:
            case ast.Attribute(owner, member) | ast.Call(ast.Name("getattr" | "hasattr"), [owner, ast.Constant(member), *_]):
                if member in CACHE_MEMBERS:
                    yield node.lineno, ast.unparse(node), owner
            case ast.Call(ast.Name(maker) | ast.Attribute(attr=maker), paths) if maker in ("attrgetter", "methodcaller"):
                if any(CACHE_MEMBERS & set(str(path.value).split(".")) for path in paths if isinstance(path, ast.Constant)):
                    yield node.lineno, ast.unparse(node), None


def runnable_strings(nodes):
    """Any string may be run as code, unless it stands alone, as a docstring does."""
    alone = {node.value for node in nodes if isinstance(node, ast.Expr)}
    alone |= {part for node in alone if isinstance(node, ast.JoinedStr) for part in node.values}
    for node in nodes:
        if isinstance(node, ast.Constant) and isinstance(node.value, (str, bytes)) and node not in alone:
            saved = node.value.encode(errors="replace") if isinstance(node.value, str) else node.value
            yield node, saved.decode(errors="replace")


def uses_in_string(node, text, lines):
    """Like `uses_in_code`. `yard.best.cache_clear` has the name `best`, but may be anything."""
    for use in CACHE_USE.finditer(text):
        rows = range(node.lineno, node.end_lineno + 1)
        line = next((row for row in rows if use[0].encode() in lines[row - 1]), node.lineno)
        *fields, name = (use[1] or use[2] or "").split(".")
        yield line, use[0], ast.Name(name)
        if fields:
            yield line, use[0], None


def local_names(node):
    """If it's a function, the nodes in its body that name its own variables."""
    if not isinstance(node, (*FUNCTIONS, ast.Lambda)):
        return []
    body = [node.body] if isinstance(node, ast.Lambda) else node.body
    parts = [part for each in body for part in ast.walk(each)]
    own = {part.arg for part in ast.iter_child_nodes(node.args) if isinstance(part, ast.arg)}
    own |= {name for each in body for name in names_set_by(each)}
    own -= {name for part in parts if isinstance(part, ast.Global) for name in part.names}
    return [part for part in parts if isinstance(part, ast.Name) and part.id in own]


def values_in_code(file_nodes, nodes):
    """The file's names that are read as values, and not just called, as in `f()`, or looked into, as in `f.x`."""
    called = {node.func for node in nodes if isinstance(node, ast.Call)}
    looked_into = {node.value for node in nodes if isinstance(node, ast.Attribute)}
    read = {node for node in file_nodes if isinstance(node.ctx, ast.Load)}
    return {node.id for node in read - called - looked_into}


def values_in_strings(strings):
    """Like `values_in_code`, but it takes any word for a name."""
    return {word for _, text in strings for word in re.findall(r"\b\w+\b(?!\s*[.(])", text)}
