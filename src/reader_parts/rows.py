"""Decides whether a class is a row type: a named tuple or a data class that has nothing but fields."""
import ast
import re

from reader_parts.names import names_in, names_set_by, path_of
from reader_parts.tree import expressions
from stet import Class

NAMED_TUPLES = {"collections.namedtuple", "typing.NamedTuple"}

# The options of `dataclass` and `field` that may be either True or False. Without `eq`, rows would be
# compared as `is` does, and without `repr` they'd be shown by their addresses.
CLASS_OPTIONS = {"frozen", "kw_only", "match_args", "order", "slots", "unsafe_hash", "weakref_slot"}
FIELD_OPTIONS = {"compare", "hash", "kw_only", "repr"}


class NotARow(Exception):
    """Says what a class has that a row type can't."""


def declared_class(node, imports):
    members = [name for each in node.body for name in names_set_by(each)]
    members += [name for each in node.body if isinstance(each, ast.AnnAssign) for name in names_in(each.target)]
    members += [part.attr for part in ast.walk(node) if isinstance(part, ast.Attribute) and isinstance(part.ctx, ast.Store)]
    try:
        makers, defaults = names_in(class_maker(node, imports)), []
        for each in node.body[ast.get_docstring(node) is not None:]:
            if isinstance(each, ast.Pass):
                continue
            if not is_field(each, imports):
                raise NotARow(f"has `{getattr(each, 'name', None) or ast.unparse(each).splitlines()[0]}`")
            values = [each.value]
            if node.decorator_list and path_of(getattr(each.value, "func", None), imports) == "dataclasses.field":
                makers += names_in(each.value.func)
                values = field_defaults(each.value)
            defaults += [(each.target.id, value) for value in expressions(values)]
        return Class(list(dict.fromkeys(members)), defaults, makers, None)
    except NotARow as problem:
        return Class(members, [], [], str(problem))


def class_maker(node, imports):
    match node.decorator_list, node.bases + node.keywords + getattr(node, "type_params", []):
        case [], [base] if path_of(base, imports) == "typing.NamedTuple":
            return base
        case [maker], [] if path_of(maker, imports) == "dataclasses.dataclass":
            return maker
        case [ast.Call(maker, [], options)], [] if path_of(maker, imports) == "dataclasses.dataclass":
            for option in options:
                check_option(option, CLASS_OPTIONS)
            return maker
    raise NotARow("isn't just a named tuple or a data class")


def check_option(option, free):
    match option.value:
        case ast.Constant(bool(is_on)) if option.arg in free or (is_on and option.arg in ("init", "repr", "eq")):
            return
    raise NotARow(f"has `{ast.unparse(option)}`")


def is_field(node, imports):
    """A name such as `__post_init__` is special to Python, and so are a few annotations."""
    match node:
        case ast.AnnAssign(ast.Name(name), annotation, simple=1) if not name.startswith("__"):
            words = [ast.unparse(annotation), *(imports.get(each, "") for each in names_in(annotation))]
            return not re.search(r"\b(ClassVar|InitVar|KW_ONLY)\b", " ".join(words))
    return False


def field_defaults(call):
    """A factory is given as the call that's made of it."""
    if call.args:
        raise NotARow(f"has `{ast.unparse(call)}`")
    for option in call.keywords:
        match option.arg, option.value:
            case ("default", value) | ("default_factory", ast.Lambda(ast.arguments([], [], None, [], [], None, []), value)):
                yield value
            case "default_factory", factory:
                yield ast.copy_location(ast.Call(factory, [], []), factory)
            case _:
                check_option(option, FIELD_OPTIONS)


def called_class(call, imports):
    """Reads `namedtuple('Cut', 'length price')` or `NamedTuple('Cut', [('length', int)])`."""
    given = dict(zip(["typename", "field_names"], call.args)) | {each.arg: each.value for each in call.keywords}
    has_all = len(given) == len(call.args + call.keywords)
    defaults = [("", value) for value in expressions([given.pop("defaults", None)])]
    is_typed = path_of(call.func, imports) == "typing.NamedTuple"
    match given:
        case {"typename": ast.Constant(str()), "field_names": fields} if has_all and len(given) == 2:
            if isinstance(fields, ast.Constant) and isinstance(fields.value, str):
                names = fields.value.replace(",", " ").split()
            else:
                names = [field_name(each, is_typed) for each in getattr(fields, "elts", [None])]
            if None not in names:
                return Class(names, defaults, names_in(call.func), None)
    return Class([], [], [], "isn't made from just a name, fields that are written out and defaults")


def field_name(node, is_typed):
    match node:
        case ast.Constant(str(name)) if not is_typed:
            return name
        case ast.Tuple([ast.Constant(str(name)), _]) | ast.List([ast.Constant(str(name)), _]) if is_typed:
            node.elts[1] = ast.Constant(None)  # The type isn't checked, so like an annotation it mustn't be run.
            return name
