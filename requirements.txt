# The Python side uses only the standard library, and these modules of its own.
# files: src/reader_parts
