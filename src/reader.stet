// Reads Python source with Python's own ast module. reader.py answers the port, and runs none of
// the code that it reads.
import ./syntax { Module }

pub data Unreadable { line: Int?, message: Text }

pub port Reader {
  parse(source: Str) readonly -> Module fails Unreadable
}
