# Types Worked Out Live

A full-screen terminal program for showing how a compiler works out types that nobody wrote down. Type a short program, and step through three stages: each part gets an unknown type, the source demands equations, and those are solved one at a time. Each step lights the source behind it, and keeps all of that in view if it fits. On a clash, you can follow both chains of reasoning back to the source that demanded each type.

    stet build
    tmp/main

It's laid out for a terminal of 80 by 24 or larger. A caption that needs more than a third of the window may be cut short, and a larger window shows the rest. One that says "Working it out also made" may take the lists' room first, and is only cut short if the window can't hold it.

Type this, press Ctrl-R, and then step with → or skip ahead with End:

    let inc x = x + 1 in
    inc true

It ends in a clash, with a chain for each side:

    ╭ Why Int -> _? ───────────────────────╮╭ Why Bool -> _? ──────────────────────╮
    │ ↓ inc : Int -> _               a use ││ ↓ inc : Bool -> _             a call │
    │ ↓ inc : Int -> _      the definition ││ ● true : Bool          a truth value │
    │ ↓ x : Int             same parameter ││                                      │
    │ ● x : Int                          + ││                                      │

If several pieces demand the same thing, the source can't tell which was the slip, so a clash may name a correct line. The chains show the other suspects.

A clash whose chains are too much to work out is refused, and never shown. That happens in `let id x = x in not (id id … id 1)` with 18 uses of `id` inside the parentheses, though not with 17.

## One definition at a time
In a lesson, `d` shows an outline, with each definition's type once that's worked out:

    ╭ Definitions ─────────────────────────────────────────────────────────────────╮
    │ map     line 2   folded  (?11 -> ?12) -> [?11] -> [?12], for any ?11 and ?12 │
    │ insert  line 4   open    Int -> [Int] -> [Int]                               │
    │ sort    line 8   open    not worked out yet                                  │

Fold a definition to take it as given. Stepping then skips its steps, except the one that names it and the one that says how general it is. That one also says what it settled in the parameters and unfinished `let rec` names around it. Its equations become one row, and of its parts only the name is listed. Everything keeps its number, and a clash is never skipped. While you're on a hidden step, whatever hides it is shown open.

To have a definition start folded, put `# given` alone on the line above, and start its own line with `let`. The last example does that.

## Short steps
In a lesson, `s` turns short steps on or off, without moving. They start off in each new lesson. While they're on, the top line says so, and stepping, 3 and Enter in the outline pass over these routine steps in solving:
- one that gives its type to a number, a truth value, a text, a use of a parameter or a use of a built-in function
- one that only finds that an equation is already true, or that the shapes match
- the one for a whole `let … in …`
- the one that says how general a definition is, if it has no parameters before its `=` and no unknown left in its type. It's still a stop just when the definition is folded and the step says "Working it out also made", since no other stop would tell what it settled.

Every step keeps its number, and both lists keep their rows. Enter on a link goes to that link's step, even if it's routine.

## Keys
| Where | Key | What it does |
|-|-|-|
| Editor | Ctrl-R | Starts working out the types, or puts the cursor at the mistake |
| | Ctrl-O, Ctrl-N | Loads one of nine examples, or clears the program |
| | Ctrl-Z | Undoes a change, including those two |
| | Ctrl-Alt-_ | Redoes a change that was undone |
| | Ctrl-Q | Quits |
| Lesson | →, Space, Page Down | Takes the next step that isn't hidden or passed over |
| | ←, Backspace, Page Up | Goes back to the last one |
| | 1, 2, 3, Home, End | Jumps to a stage, to the start or to the end |
| | ↑, ↓ | Picks a part, to light it and see its type so far |
| | s | Turns short steps on or off |
| | d | Shows the outline |
| | e or Esc, q | Goes back to the editor, or quits |
| Outline | ↑, ↓ | Picks a definition, and lights it. Stepping works here too |
| | f, a | Folds or opens it, or opens all |
| | o | Opens it and those around and inside it, and folds the others |
| | Enter | Opens it and those around it, and goes to where its solving begins, or to an earlier clash |
| | d or Esc | Puts the outline away |
| Clash | ↓, ↑ | Steps back along a chain, or returns toward the clash |
| | Tab | Switches between the chains |
| | Enter | Rewinds to when that link's equation was solved, and opens whatever hides that step. End returns to the clash |

Your program is printed when you quit, so you can paste it in next time. Before it come any that Ctrl-O or Ctrl-N replaced, oldest first, unless they were blank or exactly an example. The line `# ----` goes between programs, and one that comes up more than once is printed only in its last place.

## The language
| | |
|-|-|
| Values | `1`, `true`, `"text"`, `(a, b)`, `[a, b, c]`, `fun x y -> x` |
| Definitions | `let f x = … in …`, `let rec f x = … in …` |
| Using them | `f a b`, `if … then … else …`, `# a comment` |
| Operators, loosest first | `\|\|`, then `&&`, then `==` `<` `>`, then `::` `++`, then `+` `-`, then `*` |
| Built in | `fst`, `snd`, `head`, `tail`, `empty`, `not` |

`::` and `++` group to the right, together, so `"a" ++ "b" :: []` means `"a" ++ ("b" :: [])`. The other operators group to the left.

Types are written `Int`, `Bool`, `Text`, `[Int]`, `(Int, Bool)` and `Int -> Bool`, and an unknown is `?3`. In a chain, `_` is a piece of a type that the chain isn't about. Programs are only typed, and never run.

## What's proved
The proofs start from the equations that the source demands, and stop at which pieces of source a caption lights. So these are only tested:
- that a program gets the right equations, each with the right piece of source, and that the built-in functions get the right types
- the words of the captions, the drawing, and that each key runs the right command

**No type ever contains itself.** Solving an unknown is refused exactly when its solution contains it, and changes nothing but that unknown.

**Each use of a general definition gets fresh unknowns.**
- A definition is made general in exactly the unsolved unknowns of its type that it doesn't share with a surrounding name. The surrounding names include every parameter and every unfinished `let rec` name around it.
- Every use of a finished definition gets a copy of its type, with a brand-new unknown for each general one. No general unknown is left in the copy, and copying changes no existing type.
- It's only tested that a definition counts as finished at the right time, that no other name counts as surrounding, and that no later equation reaches a general unknown.

**A solved equation holds.**
- Its two sides are the same type from the step that solves it, or says that it's already true, and they stay so after every later step. One that's split into smaller equations holds by the time that the next numbered one begins.
- If solving ends with no clash, every equation holds. The lesson comes to its answer only then.
- A clash is only reported between two different shapes, or an unknown and a larger type that contains it. It's only tested that a program that has a type gets its most general one.

**A clash points to the source that demanded its types.**
- Every clash has two chains. They start at the part whose equation failed, and contradict each other about it.
- Each link follows from the next by the equation that it cites, and a picked link's caption lights that equation's source.
- If two shapes clash, each chain ends at a piece of source that itself demands that shape, and the caption lights those two pieces.
- If a type would contain itself, both chains end where that unknown came from. At least one piece is blamed, each is one that a link cites, and the caption lights them. That they're the pieces which make the type deeper is only tested.
- Tracing the chains and finding the blame never stop as a bug, unless the stack or memory runs out. Finding the blame always ends. That tracing ends is only tested.

**Folds and short steps leave the right stops.** A stop is a step that → and ← should land on.
- A clash is always a stop, and so is the answer.
- With short steps off, any other step is a stop exactly when no folded definition hides it.
- Short steps take away just the routine stops, and keep any at which a folded definition has a name to announce.
- At its last stop, a folded definition announces a surrounding name exactly when one of its equations solved an unknown in that name's type. That those are the types that read differently is only tested.
- →, Home, 1, 2, 3 and Enter in the outline land on a stop, unless they're refused. Enter on a link opens any fold that hides the step it goes to.
- It's only tested that a key lands on the right step, so that → misses no stop, and that ← lands on a stop at all.
- It's also only tested which parts belong to each definition, which definitions a key folds, and that each equation is marked as the right kind, such as a number's.

**Folding and short steps never move the lesson.** Folding or opening a definition, or turning short steps on or off, leaves the current step, its types and its chains as they were. That they change no other step is only tested.

**Loading an example or pressing Ctrl-N loses no program.** The one that's replaced is kept, unless it's blank or an example, and so are all that were kept before. The list to print has each of those, and ends with the editor's unless that's blank. The rest of its order, and the printing, are only tested.

**The program's box shows lit source first.** It fills its rows, and never shows one that's outside all the lit and underlined pieces while it leaves out a row of one. Which rows each piece is on, and which of them come first if they don't all fit, are only tested.

## What's only tested
The programs are random ones, and fourteen list recursions with a student's slips in them, such as `head` for `tail` or missing parentheses. About a thousand programs that have one slip are all tried, and those with two or three are sampled.
- They get the same type as from a separate, textbook version of the algorithm, and clash just when it finds no type.
- The equations that a clash's chains cite, with the definitions that those use, are enough for a clash by themselves. If one slip makes a type contain itself, and the chains use no finished definition, they don't clash without the blamed pieces.
- In programs that are built to have known culprits, just those are blamed.
- For each single slip, and wherever two of sixteen general functions are used on each other, the blamed pieces demand the shapes of the extra levels.
- On the screen, each step or link that's about an equation lights just the source that demands it, and a clash lights just its culprits.
- Going back finds each step as it was. With the same folds, and short steps the same way, it's drawn just as it was the first time, whichever keys lead there.
- After random folds and moves, with short steps on and off, the step, the folds, the rows of both lists and the announced names agree with a slow model. Folding changes no stop's lights, and short steps change nothing below the top line.
- Deep programs are read the same with all their parentheses as with the fewest.
- A program is the same whether its line breaks are ordinary ones or a word processor's, and no pasted character up to U+FFFF starts a row without starting a line.
- Ctrl-R brings a mistake into view, and each blank or invisible character that's refused is named by its code.
- The captions and the screen, including random keys in the editor and the lesson, in windows of random sizes.
- A key that would take too much time or memory is refused, the lesson goes on, and nothing about it is printed on quitting.

Outside the chains and the blame, indexes and arithmetic are checked as the program runs. So is that an equation names only the program's parts, and that a definition's general unknowns are still unsolved when it's copied. If a check fails, that key is undone and the lecture goes on.

## Where things are
| In src/ | What it has |
|-|-|
| tokens, syntax, demands | Reading a program, and the equations that it demands |
| types | The graph of types |
| solver, chains, blame | Solving the equations, explaining a clash, and finding what makes a type contain itself |
| chain_rules, proofs/ | What's claimed of a clash's chains, and the lemmas behind each module's claims |
| outline, folds, fold_rules | The definitions, what folding them hides, and what's claimed of that |
| pace | Which steps are routine, and what's claimed of short steps |
| lesson, app | Stepping, and what the user is looking at |
| budget | Giving up on a key that takes too much time or memory |
| notation, narration, clash_narration | Types and steps in words |
| view, editor_view, lesson_view, outline_view, panes | The screen and its keys |
| samples.tests, exercises.tests, textbook.tests | Random programs, list recursions with slips, and the model that they're checked against |
