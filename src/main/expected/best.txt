from functools import cache
from typing import NamedTuple


class Cut(NamedTuple):
    length: int
    price: int


CUTS = (Cut(30, 120), Cut(45, 195), Cut(90, 410))


# The types of data that only give what a loop over them finds, and don't change when they're read.
def _best_plain_types():
    from builtins import bytearray, bytes, frozenset, list, set, str, tuple
    from collections import OrderedDict, deque

    views = {type(view) for each in [{}, OrderedDict()] for view in [each.keys(), each.values(), each.items()]}
    return views | {list, tuple, set, frozenset, range, deque, dict, OrderedDict, str, bytes, bytearray}


# Whether each is of one of those types, or is read just as a tuple is, like a named tuple.
def _best_are_plain(containers, plain_types=_best_plain_types()):
    for kind in {type(each) for each in containers} - plain_types:
        from builtins import callable, filter, getattr, tuple

        names = ["__iter__", "__getitem__", "__contains__", "__len__", "__reversed__", "keys", "values", "items"]
        methods = [*filter(callable, [getattr(kind, name, None) for name in names])]
        if methods != [tuple.__iter__, tuple.__getitem__, tuple.__contains__, tuple.__len__]:
            return False
    return True


# The types of a class's members that don't work anything out when they're read.
def _best_stored_types():
    from collections import namedtuple
    from types import FunctionType, MemberDescriptorType

    return {FunctionType, MemberDescriptorType, type(namedtuple("Row", "field").field)}


# Whether each is a row that stores its fields, and has no property or the like to compute one.
def _best_are_rows(rows, stored_types=_best_stored_types()):
    from builtins import classmethod, hasattr, object, staticmethod, tuple, vars
    from types import SimpleNamespace

    bases = {base for kind in {type(each) for each in rows} for base in kind.__mro__}
    for base in bases - {object, tuple, SimpleNamespace}:
        for name, member in vars(base).items():
            if name in ("__getattr__", "__getattribute__"):
                return False
            if not name.startswith("__"):
                kind = type(member.__func__ if type(member) in (classmethod, staticmethod) else member)
                if hasattr(kind, "__get__") and kind not in stored_types:
                    return False
    return True


# Works out one cell. The first parameter answers the recursive calls.
def _best_cell(best, length, cuts=None):
    if length > 50_000:
        raise ValueError("too long")
    return max([0] + [cut.price + best(length - cut.length, cuts) for cut in cuts if cut.length <= length])


class _best_Stopped(Exception):
    """A cell was stopped at its first recursive call."""


# Returns whether the table is proved for this call, and if so, the answer.
def _best_by_table(length, cuts):
    try:
        fits_table = type(length) is int and _best_are_plain([cuts]) and _best_are_rows([item for item in cuts])
        if fits_table:
            cuts_numbers = [item.length for item in cuts]
            cuts_least = min(cuts_numbers, default=1)
            cuts_most = max(cuts_numbers, default=1)
            fits_table = all(type(item) is int for item in [length, *cuts_numbers]) and cuts_least >= 1
    except Exception:
        fits_table = False
    if not fits_table:
        return False, None

    def stop(*arguments, **keywords):
        raise _best_Stopped

    try:  # A call that's over a limit raises its error here, with no wait for a table.
        return True, _best_cell(stop, length, cuts)
    except _best_Stopped:
        pass

    table = {}

    def read(length, cuts=None):
        value, error = table[length]
        if error is not None:
            raise error
        return value

    start_length = length
    rows_kept = cuts_most + 1
    for length in range(min(start_length, 0), start_length + 1):
        table.pop(length - rows_kept, None)
        try:
            table[length] = _best_cell(read, length, cuts), None
        except Exception as error:  # It only matters if this cell is ever read.
            table[length] = None, error.with_traceback(None)
    return True, read(start_length, cuts)


# What tells one call from another, or None if there's an argument such as a list. Equal numbers
# can have different answers, as 1 and 1.0 can, or 0.0 and -0.0, or the decimals 1.2 and 1.20.
def _best_key(*arguments):
    key = ()
    try:
        for each in arguments:
            kind = type(each)
            key += kind, each, (kind.__name__ == "Decimal" or each == 0) and f"{each}"
        key.__hash__()
    except Exception:
        return None
    return key


# Answers a call that can't use the table, with a cache that lasts for just that call.
def _best_by_recursion(memory, length, cuts=None):
    answers, tabled = memory
    key = _best_key(length)
    if key is not None and key in answers:
        return answers[key]
    if tabled is not None:
        is_answered, answer = _best_by_table(length, cuts)
        if is_answered:
            tabled.append(key)
            answers[key] = answer; return answers[key]
    best = _best_by_recursion.__get__(memory)  # This passes `memory` to each of its own calls.

    # Keep this the same as _best_cell, except that it saves each answer.
    if length > 50_000:
        raise ValueError("too long")
    answers[key] = max([0] + [cut.price + best(length - cut.length, cuts) for cut in cuts if cut.length <= length]); return answers[key]


def best(length, cuts=CUTS):
    is_answered, answer = _best_by_table(length, cuts)
    if is_answered:
        return answer

    try:
        return _best_by_recursion(({}, None), length, cuts)
    except RecursionError:  # Try again, and let its own calls use the table.
        tabled = []
        answer = _best_by_recursion(({}, tabled), length, cuts)
        if not tabled:  # Then it only got further because the first try used up some data.
            raise
        return answer
