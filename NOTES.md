# Notes

## Open questions
None yet.

## Rules that must always hold
1. No table cell is read before it's filled.
2. No table cell is read after it's discarded.
3. I'm only given a looping version that returned exactly what my function did on the comparison
   inputs.
4. A function with side effects is refused with a reason, and is never run.
5. A function with no provable filling order is refused with a reason.
6. My own file is never changed, and a refusal writes nothing.
