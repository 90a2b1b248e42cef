# Notes

## Open questions about the spec
None.

## Rules that must always hold
1. A type never contains itself.
2. Each use of a general definition gets fresh unknowns, so separate uses don't interfere.
3. Every clash points to the pieces of source that really demanded the two types, and each link of its two chains follows from the next. What it blames agrees with its chains, and includes the source that makes the two types conflict.
4. The answer is the textbook's, for the lines that the teacher sees. A program that has a type gets its most general one, and a program that has none gets a clash.
5. An equation that has been solved holds, and still holds after every later one.
6. Every step or link about an equation lights the source that demands it. If the lit and underlined source fits in the program's box, all of it is in view.
7. With the same folds, and short steps the same way, a stop looks the same however it's reached, so going back shows just what it showed the first time.
8. Folding, and turning short steps on or off, never move the lesson, and change no step's number, types, lights or chains.
9. Folding never hides a clash, or leaves a change to a surrounding name's type unannounced once the definition is finished, as far as the window has room to say it.
10. Nothing that the teacher types crashes the lecture or loses a program of hers. One that an example or Ctrl-N replaces is printed when she quits.

## Other rules that a user would notice

### The language
- Every `let` is as general as it can be. A parameter has one type, and so has a `let rec` name inside its own definition.
- `==` takes any two values of one type, even functions. `<` and `>` take only Int.
- A text stays on one line, and has no escapes.
- `# given` may have spaces around it, and its `let` may be indented. `#given`, `# Given` and a line that starts with `(let` don't count.

### The editor, and quitting
- No file is read or written. A program is typed or pasted.
- U+000B, U+000C, U+0085, U+2028 and U+2029 each become one ordinary line break as they enter the editor. On a terminal that sends a paste as keys, the first two are Ctrl-K and Ctrl-L, and never enter it.
- A syntax mistake or an undefined name is shown in the editor, and the lesson doesn't start until it's mended. Ctrl-R goes to the start of its underline, or to the character before if the two are drawn as one. In a blank program it does nothing.
- A refused character is named by its code, such as U+00A0, if it's a space, a control or otherwise invisible, or is private or unassigned. An accent on its own is quoted.
- In a lesson, Ctrl-Z suspends the program, as it does in a shell. Ctrl-C quits from anywhere, and prints the programs.
- Two programs count as the same, or one counts as an example, only if their texts are equal to the last space and line break.

### Steps
- Equations are solved from the inside out and from left to right, and solving stops at the first clash. When two unknowns are equal, the one with the lower number stays.
- A step or a link underlines the part that it's about, unless that's just what is lit. An operator is lit for its result as for its operands, and the rest of its expression is underlined.
- The program's box has at most a quarter of the window's rows. It shows the row where each lit or underlined piece starts, then the pieces' other rows, and only then the rest. Within each of those, a row that's nearer to any piece's start comes first, and in a tie the earlier one. A blank line inside a piece counts as one of its rows.
- A type of more than about 200 characters is cut short with `…`, and so is one of about 80 in a chain.
- A caption that would list more than five unknowns or pieces names three and counts the rest, but lights all the pieces.

### Clashes
- A chain goes inside a general definition only for something that was demanded there. Otherwise it passes through the use's own copy.
- If a type would contain itself, the clash names and lights each piece that makes the one type deeper than the other. A piece that gives both types a level alike isn't blamed, and nor is one that only hands a level on, as `tail` does in `x == tail [x]`. A function that gives another shape than it took is blamed itself, and not its argument.
- If either of two levels could be the extra one, the inner one is blamed, as the second `[x]` is in `[x] == [[x]]`.
- Only the conflict that the chains follow is blamed. If two slips conflict in one equation, mending the first shows the second.

### The outline and folds
- The outline opens with its first row picked each time, and lights nothing until ↑ or ↓ is pressed. A row's line is that of its name. Tab does nothing there.
- A picked definition is lit from its name to the end of its value, in place of the step's source, and doesn't change the caption. Putting the outline away ends that light, as a move does.
- A picked part or link is kept while the outline is shown, unless a fold takes that part out of the list.
- A definition that's shown open because it hides the current step is still folded, in the outline and for stepping. Nothing hides a clash, so Enter on a link whose step is the clash itself opens nothing.
- "Working it out also made" lists every such name, outermost first, even if there are more than five. That includes one that a later name hides, and one whose type changed only beyond its `…`. The types share about 400 characters, and each gets at least 40.

### Short steps
- A use of a `let rec` name inside its own definition isn't a use of a parameter, so its step isn't routine.
- An unknown that a definition shares with a name around it counts as left in its type. The parameters in `let f = fun x -> …` come after the `=`, so they don't count.
- `s` works in the outline and at a clash too, though their key help has no room for it. It isn't a move, so it keeps a picked part, link or definition, and a title that tells of a pause or a refusal.

### Very large programs
- End pauses each time the types grow by 100,000 nodes, even on a routine step, and goes on when it's pressed again. No other key pauses, so a step over a huge folded definition may be refused.
- A program has no size limit, but a key in a lesson that needs more than 5 seconds or about 512 MB is refused. On a small machine, so is one that takes the process past three quarters of the memory that it may use. The lesson stays at its step, with its folds and its outline as they were.
- The step's title tells of a pause or a refusal only until the next move, and not when it's reached another way.
- A bug is reported on the terminal after quitting, above the programs. Nesting that overflows the stack, which takes more than 30,000 levels, counts as one, and the key or paste is undone.
