# Notes

## Open questions about the spec
- The spec doesn't define the language. It's a small ML here, with `let`, `let rec`, `fun`, `if`, lists and pairs.
- The spec doesn't say that programs are kept in files, so none is read or written. A program is typed or pasted.

## Rules that must always hold
1. A type never contains itself.
2. Each use of a general definition gets fresh unknowns, so separate uses don't interfere.
3. Every clash points to the pieces of source that really demanded the two types, and each link of its two chains follows from the next.
4. The answer is the textbook's. A program that has a type gets its most general one, and a program that has none gets a clash.
5. Going back to a step shows just what it showed the first time.
6. No key loses the teacher's program or stops the lecture, whatever she has typed.
