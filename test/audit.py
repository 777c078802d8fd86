"""Loads a function's two versions for the scripts, sharing no code with the program."""
import ast
import contextlib
import math
import os
import subprocess
from pathlib import Path

EXAMPLES = Path(__file__).resolve().parent.parent / "examples"


def convert(path, *options):
    return subprocess.run([os.environ["PROGRAM"], str(path), *options], capture_output=True, text=True)


def converted(source, *options):
    """The text of the converted file. The conversion has to succeed."""
    Path("in.py").write_text(source)
    run = convert("in.py", *options)
    assert run.returncode == 0, f"{run.stderr}\n{source}"
    return run.stdout


def loaded(source):
    """Runs a file as if it were imported, and returns its names."""
    names = {"__name__": "loaded"}
    exec(source, names)
    return names


def deepest(function, arguments):
    """The most levels at which it answers, and that answer. `arguments` gives them for a number of levels."""
    levels, answer = 0, None
    for more in [2 ** bit for bit in reversed(range(12))]:
        with contextlib.suppress(RecursionError):
            answer = function(*arguments(levels + more))
            levels += more
    return levels, answer


def outcome(function, *args, **keywords):
    try:
        return repr(function(*args, **keywords))
    except RecursionError:
        raise
    except Exception as error:
        return f"raises {error!r}"


def remembering(source, name):
    """The original with a plain cache, so that it can take inputs far beyond the comparison's."""
    names, cache = loaded(source), {}
    plain = names[name]

    def cached(*args, **keywords):
        key = repr((args, keywords))
        if key not in cache:
            cache[key] = plain(*args, **keywords)
        return cache[key]

    names[name] = cached
    return cached


class TooSlow(BaseException):
    """The looping version took too many steps of plain recursion."""


class Audited:
    """The looping version, with a table that notes bad reads in every cell, even unneeded ones."""

    def __init__(self, source, name):
        self.bad_reads, self.most_rows, self.plain_steps_left = [], 0, math.inf
        audit = self

        class Row(dict):
            def __missing__(self, key):
                audit.bad_reads.append(key)
                raise KeyError(key)

        class Table(Row):
            def __setitem__(self, key, value):
                super().__setitem__(key, value)
                audit.most_rows = max(audit.most_rows, len(self))

        tree = ast.parse(source)
        [looping] = [node for node in tree.body if getattr(node, "name", None) == f"_{name}_by_table"]
        for node in ast.walk(looping):
            if isinstance(node, ast.Assign) and ast.unparse(node.value) == "{}":
                kind = "audited table" if isinstance(node.targets[0], ast.Name) else "audited row"
                node.value = ast.Call(ast.Name(kind, ast.Load()), [], [])

        # No name of the file's own can have a space, so none can replace these.
        names = {"__name__": "looping", "audited table": Table, "audited row": Row}
        exec(compile(ast.fix_missing_locations(tree), "looping", "exec"), names)
        self.function = names[name]

        def plain_step(*args, **keywords):
            self.plain_steps_left -= 1
            if self.plain_steps_left < 0:
                raise TooSlow
            return self.function(*args, **keywords)

        names[name] = plain_step
