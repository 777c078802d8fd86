"""Tells a cache from any other decorator."""
import ast

from reader_parts.names import imported, names_set_by

CACHES = {"functools.cache", "functools.lru_cache"}


def cache_spellings(file_origins, global_names):
    """The ways to write a cache, such as `remember` or `functools.cache`, by names that are never anything else.

    `file_origins` are the whole file's `origins`, and `global_names` are the names that are set through `global`.
    """
    settings = [*file_origins, *((name, None) for name in global_names)]
    names = {name for name, _ in settings}
    modules = names - {name for name, path in settings if path != "functools"}
    functions = names - {name for name, path in settings if path not in CACHES}
    return functions | {path.replace("functools", name) for name in modules for path in CACHES}


def origins(node):
    """Each name that it sets, with the path that it's imported from, or None if it isn't imported."""
    match node:
        case ast.Import() | ast.ImportFrom():
            return [(name, path) for name, path, _ in imported(node)]
        case ast.Try() if all(map(imports_only_caches, node.body)):
            parts = node.body + node.orelse + node.finalbody  # A fallback for an old Python is never run.
        case ast.Module() | ast.If() | ast.Try():
            parts = ast.iter_child_nodes(node)
        case _:
            return [(name, None) for name in names_set_by(node)]
    return [origin for part in parts for origin in origins(part)]


def imports_only_caches(node):
    paths = {path for _, path, _ in imported(node)}
    return paths and paths <= CACHES | {"functools"}


def has_only_cache(node, spellings):
    """A decorator that sets a name by `:=` can't be taken off."""
    match node.decorator_list:
        case [ast.Call(maker) as decorator] | [maker as decorator]:
            return ast.unparse(maker) in spellings and not names_set_by(decorator)
    return False
