"""The Python side of reader.stet: parses a file, and lists its top-level definitions.

It leaves the rest to the modules in reader_parts/, which requirements.txt names so that they're shipped.
"""
import ast
import contextlib
import copy
import io
import tokenize
import warnings

from reader_parts.cache_uses import cache_uses
from reader_parts.caches import cache_spellings, has_only_cache, origins
from reader_parts.names import SCOPES, declared, filled, identifiers, imported, mentions, names_set_by, path_of
from reader_parts.rows import NAMED_TUPLES, called_class, declared_class
from reader_parts.tree import expression, function
from stet import Definition, Meaning, Module, Unreadable

# Stet takes a result of about 250 levels, and one of ast's nodes can become two.
MAX_DEPTH = 120


def parse(source):
    try:
        check_encoding(source)
        with warnings.catch_warnings():
            warnings.simplefilter("ignore")
            tree = ast.parse(source)
            compile(source, "source", "exec", dont_inherit=True)  # Finds errors that parsing doesn't.
        every_name = identifiers(tree)  # This comes first, as `called_class` takes some out of the tree.
        imports = {name: path for node in tree.body for name, path, _ in imported(node)}
        as_globals = list(set_as_globals(tree))
        caches = cache_spellings(origins(tree), [name for each in as_globals for name in each.names])
        lines = source.encode().splitlines(keepends=True)
        found = [each for node in tree.body for each in definitions(node, lines, imports, caches)]
        return Module(
            definitions=found + as_globals,
            identifiers=every_name,
            declared=list(declared(tree)),
            filled=sorted(set(filled(tree))),
            cache_uses=list(cache_uses(tree, lines)) if caches else [],
        )
    except SyntaxError as error:
        raise Unreadable(error.lineno, error.msg)
    except ValueError as error:
        raise Unreadable(None, str(error))
    except (RecursionError, MemoryError):
        raise Unreadable(None, "the code is nested too deeply")


def check_encoding(source):
    """Python obeys a `coding:` comment in a file, but ast ignores one in text."""
    saved = source.encode()
    encoding, _ = tokenize.detect_encoding(io.BytesIO(saved).readline)
    with contextlib.suppress(UnicodeError, LookupError):
        if saved.decode(encoding) == source:
            return
    raise Unreadable(None, f"its `coding:` comment says {encoding}, but it has to be UTF-8")


def definitions(node, lines, imports, caches):
    def definition(meaning, statement=node):
        return Definition(names_set_by(statement), meaning, node.lineno, ast.unparse(statement), mentions(statement))

    match node:
        case _ if depth(node) > MAX_DEPTH:
            yield definition(Meaning.unsupported(f"is nested more than {MAX_DEPTH} levels deep"))
        case ast.FunctionDef(decorator_list=[_, *_]) if not has_only_cache(node, caches):
            yield definition(Meaning.unsupported("has a decorator"))
        case ast.FunctionDef() if node.args.vararg or node.args.kwarg:
            yield definition(Meaning.unsupported("takes `*` or `**` arguments"))
        case ast.FunctionDef(type_params=[_, *_]):
            yield definition(Meaning.unsupported("has type parameters"))
        case ast.FunctionDef():
            bare = copy.copy(node)
            bare.decorator_list = []  # A cache's arguments aren't checked, so they mustn't be run.
            yield definition(Meaning.function(function(node, lines, imports)), bare)
        case ast.ClassDef():
            yield definition(Meaning.class_(declared_class(node, imports)))
        case ast.Assign([ast.Name()], ast.Call(maker)) if path_of(maker, imports) in NAMED_TUPLES:
            yield definition(Meaning.class_(called_class(node.value, imports)))
        case ast.Assign() | ast.AnnAssign(value=ast.expr()) if sets_only_names(node):
            yield definition(Meaning.constant(expression(node.value)))
        case ast.Import() | ast.ImportFrom():
            for _, path, statement in imported(node):
                yield definition(Meaning.imported(path), statement)
        case _:
            yield definition(Meaning.unsupported("isn't a plain function or constant"))


def set_as_globals(tree):
    """A function or a class can set the file's names too, by `global`."""
    for scope in ast.walk(tree):
        if isinstance(scope, SCOPES):
            for node in ast.walk(scope):
                if isinstance(node, ast.Global):
                    names = [name for each in scope.body for name in names_set_by(each) if name in node.names]
                    yield Definition(names, Meaning.unsupported("is set through `global`"), node.lineno, ast.unparse(node), [])


def depth(node):
    parts = [part for part in ast.iter_child_nodes(node) if not isinstance(part, ast.expr_context)]
    return 1 + max(map(depth, parts), default=0)


def sets_only_names(assignment):
    targets = assignment.targets if isinstance(assignment, ast.Assign) else [assignment.target]
    parts = (part for target in targets for part in ast.walk(target))
    return not any(isinstance(part, (ast.Subscript, ast.Attribute)) for part in parts)
