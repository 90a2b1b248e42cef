# Notes

## Open questions about the spec
None.

## Rules that must always hold
1. A type never contains itself.
2. Each use of a general definition gets fresh unknowns, so separate uses don't interfere.
3. Every clash points to the pieces of source that really demanded the two types, and each link of its two chains follows from the next. What it blames agrees with its chains, and includes the source that makes the two types conflict.
4. The answer is the textbook's. A program that has a type gets its most general one, and a program that has none gets a clash.
5. With the same folds, and short steps the same way, a stop looks the same however it's reached, so going back shows just what it showed the first time.
6. Nothing that the teacher types loses her program or crashes the lecture.
7. Every step or link about an equation lights the source that demands it.
8. An equation that has been solved holds, and still holds after every later one.
9. Folding never hides a clash, or leaves a change to a surrounding name's type unannounced once the definition is finished. A caption that's taller than the window may still be cut short.
10. Folding never moves the lesson, and changes no step's number, types, lights or chains.
11. Turning short steps on or off never moves the lesson, and they change no step's number, types, lights or chains.
12. The lines that the teacher sees are the lines whose types are worked out.
13. Loading an example or pressing Ctrl-N never loses a program of hers: it's printed when she quits.
14. If the lit and underlined source fits in the program's box, all of it is in view.

## Other rules that a user would notice
- No file is read or written. A program is typed or pasted.
- Every `let` is as general as it can be. A parameter has one type, and so has a `let rec` name inside its own definition.
- `==` takes any two values of one type, even functions. `<` and `>` take only Int.
- U+000B, U+000C, U+0085, U+2028 and U+2029 each become one ordinary line break as they enter the editor. On a terminal that sends a paste as keys, the first two are Ctrl-K and Ctrl-L, and never enter it.
- A text stays on one line, and has no escapes.
- A syntax mistake or an undefined name is shown in the editor, and the lesson doesn't start until it's mended. Ctrl-R then goes to the start of its underline, or to the character before if the two are drawn as one. In a blank program it does nothing.
- A refused character is named by its code, such as U+00A0, if it's a space, a control or otherwise invisible, or is private or unassigned. An accent on its own is quoted.
- Equations are solved from the inside out and from left to right, and solving stops at the first clash.
- A step or a link underlines the part that it's about, unless that's just what is lit. An operator is lit for its result as for its operands, and the rest of its expression is underlined.
- The program's box has at most a quarter of the window's rows. It shows the row where each lit or underlined piece starts, then the pieces' other rows, and only then the rest. Within each of those, a row that's nearer to any piece's start comes first, and in a tie the earlier one. A blank line inside a piece counts as one of its rows.
- When two unknowns are equal, the one with the lower number stays.
- A chain goes inside a general definition only for something that was demanded there. Otherwise it passes through the use's own copy.
- If a type would contain itself, both chains lead to where that unknown came from. The clash names and lights each piece that makes the one type deeper than the other, and each is one that a link cites.
- A piece that gives both types a level alike isn't blamed, and nor is one that only hands a level on, as `tail` does in `x == tail [x]`. A function that gives another shape than it took is blamed itself, and not its argument.
- If either of two levels could be the extra one, the inner one is blamed, as the second `[x]` is in `[x] == [[x]]`.
- Only the conflict that the chains follow is blamed. If two slips conflict in one equation, mending the first shows the second.
- A type of more than about 200 characters is cut short with `…`, and so is one of about 80 in a chain. So is a caption that needs more than a third of the screen, which two such types can fill.
- A caption that would list more than five unknowns or pieces names three, and counts the rest. All the pieces are still lit.
- In a lesson, Ctrl-Z suspends the program, as it does in a shell. Ctrl-C quits from anywhere, and prints the programs.
- Two programs count as the same, or one counts as an example, only if their texts are equal to the last space and line break.
- End pauses each time the types grow by 100,000 nodes, and goes on when it's pressed again.
- A program has no size limit, but a key in a lesson that needs more than 5 seconds or about 512 MB is refused, and the lesson stays at its step, with its folds and its outline as they were. Only End pauses, so a step over a huge folded definition may be refused. On a small machine, so is a key that takes the process past three quarters of the memory that it may use.
- A refusal leaves nothing on the terminal after quitting. A bug is reported there, above the programs.
- The step's title tells of a pause or a refusal only until the next move, and not when it's reached another way.
- Nesting that overflows the stack, which takes more than 30,000 levels, is reported as a bug, and the key or paste is undone.
- The outline opens with its first row picked each time, and lights nothing until ↑ or ↓ is pressed. A row's line is that of its name. Tab does nothing there.
- A picked definition is lit from its name to the end of its value, in place of the step's source, as a picked part is. The caption stays. Putting the outline away ends that light, as a move does.
- A definition that's shown open because it hides the current step is still folded, in the outline and for stepping.
- A picked part or link is kept while the outline is shown, unless a fold takes that part out of the list.
- Nothing hides a clash, so Enter on a link whose step is the clash itself opens nothing.
- "Working it out also made" lists every such name, outermost first, even if there are more than five. That includes one that a later name hides, and one whose type changed only beyond its `…`.
- The types in that sentence share about 400 characters, and each gets at least 40. Its caption may take the lists' room too, and is only cut short if the window can't hold it.
- `# given` may have spaces around it, and its `let` may be indented. `#given`, `# Given` and a line that starts with `(let` don't count.
- A use of a `let rec` name inside its own definition isn't a use of a parameter, so its step isn't routine.
- For short steps, an unknown that a definition shares with a name around it counts as left in its type. The parameters in `let f = fun x -> …` come after the `=`, so they don't count.
- `s` isn't a move, so it keeps a picked part, link or definition, and a title that tells of a pause or a refusal. End may pause on a routine step.
- `s` works in the outline and at a clash too, though their key help has no room for it.
