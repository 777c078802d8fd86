"""The Python side of runner.stet."""
import __future__
import sys
import warnings
from decimal import Decimal
from fractions import Fraction

# If a program were the first to import these, that would be traced, and go over its limits.
import dataclasses
import typing

from stet import BadProgram, Ending, Run

# One line can double a value's size, so counting lines alone wouldn't limit time or memory.
MAX_RESULT_SIZE = 100_000
MAX_MEMORY = 1 << 30

BRACKETS = {list: "[{}]", tuple: "({})"}
SIMPLE = {int, bool, float, complex, str, bytes, type(None)}

if sys.platform == "linux":
    import resource

    soft, hard = resource.getrlimit(resource.RLIMIT_DATA)
    if soft == resource.RLIM_INFINITY or soft > MAX_MEMORY:
        resource.setrlimit(resource.RLIMIT_DATA, (MAX_MEMORY, hard))


class OverBudget(BaseException):
    """Isn't an Exception, so that a table's cell doesn't store it."""


class Watch:
    """Traces one run, counting its work and stopping it when that's too much."""

    def __init__(self, job, max_lines):
        self.job = job
        self.lines_left = max_lines
        self.frames = self.calls = self.missed_reads = 0

    def __enter__(self):
        sys.settrace(self.trace)

    def __exit__(self, *_):
        sys.settrace(None)

    def trace(self, frame, event, value):
        code = frame.f_code
        if event == "line":
            self.lines_left -= 1
        elif event == "call":
            self.frames += 1
            self.calls += code.co_name == self.job.watched and code.co_filename == "program"
        elif event == "return":
            self.frames -= 1
            if size(value) > MAX_RESULT_SIZE:
                raise OverBudget
        elif value[0] is MemoryError:
            raise OverBudget
        elif code.co_name == self.job.watched and frame.f_lineno == code.co_firstlineno + 1:
            self.missed_reads += value[0] is KeyError

        if self.lines_left < 0 or self.frames > self.job.max_frames:
            raise OverBudget
        return self.trace


def size(value):
    if isinstance(value, int):
        return value.bit_length()
    if type(value) is Fraction or hasattr(value, "__dataclass_fields__"):
        value = parts(value)
    if isinstance(value, tuple) and len(value) < 10:
        return max((size(part) for part in value if not isinstance(part, tuple)), default=0)
    return len(value) if isinstance(value, (str, bytes, tuple, list, set, dict)) else 0


def describe(value):
    """Like repr, but it's traced, takes numbers of any size and puts a set's items in order."""
    if isinstance(value, (set, frozenset)):
        return f"{type(value).__name__}({', '.join(sorted(map(describe, value)))})"
    if isinstance(value, dict):
        return "{" + ", ".join(f"{describe(key)}: {describe(item)}" for key, item in value.items()) + "}"
    if isinstance(value, (list, tuple)):
        return BRACKETS.get(type(value), type(value).__name__ + "({})").format(", ".join(map(describe, value)))
    return (describe_other if type(value) not in SIMPLE else hex if type(value) is int and value.bit_length() > 1000 else repr)(value)


def describe_other(value):
    found = parts(value)
    return type(value).__name__ + describe(found) if found else repr(value)


def parts(value):
    """What a fraction or a data class's row is made of."""
    if type(value) is Fraction:
        return value.as_integer_ratio()
    return tuple(getattr(value, name) for name in getattr(type(value), "__dataclass_fields__", ()))


def load(job):
    names = {"Decimal": Decimal, "Fraction": Fraction}  # A value from `--with` needs no import.
    try:
        with warnings.catch_warnings():
            warnings.simplefilter("ignore")
            # Annotations aren't checked for side effects, so this keeps them from being run.
            code = compile(job.program, "program", "exec", __future__.annotations.compiler_flag, dont_inherit=True)
        with Watch(job, job.max_lines_in_all):
            exec(code, names)
    except OverBudget:
        raise BadProgram("its constants take too much time or memory to work out", None)
    except Exception as error:
        told, inside = f"{type(error).__name__}: {error}", error.__traceback__.tb_next
        raise BadProgram(f"its definitions raise {told}", inside and (job.program.split("\n")[inside.tb_lineno - 1], told))
    return names


def ending_of(code, names, watch):
    try:
        with watch:
            return Ending.returned(describe(eval(code, names)))
    except (OverBudget, MemoryError):
        return Ending.unfinished
    except Exception as error:
        return Ending.raised(f"{type(error).__name__}: {ascii(str(error))[1:-1]}")


def run(job):
    names = load(job)
    runs, lines_left = [], job.max_lines_in_all
    for source in job.inputs:
        inputs_after = len(job.inputs) - len(runs) - 1
        reserved = inputs_after * (job.max_lines_in_all // (2 * len(job.inputs)))
        allowed = min(job.max_lines_each, lines_left - reserved)
        watch = Watch(job, allowed)
        runs.append(Run(ending_of(compile(source, "input", "eval"), names, watch), watch.calls, watch.missed_reads))
        lines_left -= allowed - watch.lines_left
    return runs
