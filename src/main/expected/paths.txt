# Works out one cell. The first parameter answers the recursive calls.
def _paths_cell(paths, across, down):
    """The ways through a grid of streets."""
    if across <= 0 or down <= 0:
        return 1
    return paths(across - 1, down) + paths(across, down - 1)


# Returns whether the table is proved for this call, and if so, the answer.
def _paths_by_table(across, down):
    fits_table = all(type(item) is int for item in [across, down])
    if not fits_table:
        return False, None

    table = {}

    def read(across, down):
        value, error = table[across][down]
        if error is not None:
            raise error
        return value

    start_across = across
    start_down = down
    rows_kept = 2
    for across in range(min(start_across, 0), start_across + 1):
        table.pop(across - rows_kept, None)
        table[across] = {}
        for down in range(min(start_down, 0), start_down + 1):
            try:
                table[across][down] = _paths_cell(read, across, down), None
            except Exception as error:  # It only matters if this cell is ever read.
                table[across][down] = None, error.with_traceback(None)
    return True, read(start_across, start_down)


def paths(across, down):
    """The ways through a grid of streets."""
    is_answered, answer = _paths_by_table(across, down)
    if is_answered:
        return answer

    # Otherwise take one step of the recursion. Keep this the same as _paths_cell.
    if across <= 0 or down <= 0:
        return 1
    return paths(across - 1, down) + paths(across, down - 1)


print(paths(3, 2))
