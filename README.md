# Types Worked Out Live

This program helps a teacher show how a compiler works out types that nobody wrote down. You type a short program in a tiny language, and the class watches its types being worked out one step at a time, with the source behind each step lit up. If the program has a type error, you can follow the reasoning back to the source that caused it.

It fills a terminal, and is laid out for one of 80 by 24 or larger.

## A first lesson
Build the program and start it:

    stet build
    tmp/main

It opens in an editor. Type these two lines, and press Ctrl-R to start the lesson:

    let inc x = x + 1 in
    inc true

Press → to take a step, and ← to go back. Below the program are two lists, of the equations and of the parts with their types. The box under those, the *caption*, says what each step did. At the first step it says "`inc` has some type. Call it ?1." A lesson has three stages:
1. Each part of the program gets an *unknown* type, such as `?1`.
2. The source *demands* equations between those types. For example, `+` demands that `x` is an Int.
3. The equations are solved, one at a time.

Press End to skip to the last step. This program ends in a *clash*, which is an equation that can't hold:

    ╭ Step 31: a clash in equation 10 ─────────────────────────────────────────────╮
    │ `inc` can't be both Int -> _ and Bool -> _                                   │
    │ Int is demanded by `+` on line 1.                                            │
    │ Bool is demanded by `true` on line 2.                                        │

Above that is a *chain* of reasoning for each of the two types. Each row of a chain is a *link*:

    ╭ Why Int -> _? ───────────────────────╮╭ Why Bool -> _? ──────────────────────╮
    │ ↓ inc : Int -> _               a use ││ ↓ inc : Bool -> _             a call │
    │ ↓ inc : Int -> _      the definition ││ ● true : Bool          a truth value │
    │ ↓ x : Int             same parameter ││                                      │
    │ ● x : Int                          + ││                                      │

Press ↓ to follow a chain back, and Tab to switch to the other. Then press `e` to return to the editor, change `true` to `2`, and press Ctrl-R and End. This time the caption says "The program's type is Int". Press `q` to quit. The editor also has nine examples, which Ctrl-O lists.

## What to expect in a lecture
If several pieces of source demand the same thing, nothing tells which was the slip, so a clash may name a correct line. The chains show the other suspects.

A caption that needs more than a third of the window may be cut short, and a larger window shows the rest. One that says "Working it out also made" may take the lists' room first, and is only cut short if the window can't hold it.

A key that would take too much time or memory is refused, and the lesson stays where it is. So a clash whose chains are too much to work out is refused, and never shown. That happens in `let id x = x in not (id id … id 1)` with 18 uses of `id` inside the parentheses, though not with 17.

## One definition at a time
In a lesson, `d` shows an outline of the program's definitions, with each one's type once that's worked out. Here it is partway through the last example:

    ╭ Definitions ─────────────────────────────────────────────────────────────────╮
    │ map     line 2   folded  (?11 -> ?12) -> [?11] -> [?12], for any ?11 and ?12 │
    │ insert  line 4   open    Int -> [Int] -> [Int]                               │
    │ sort    line 8   open    not worked out yet                                  │

Fold a definition to take it as given. Stepping then skips its steps, except the one that names it and the one that says how general it is. Its equations become one row, and of its parts only the name is listed. Everything keeps its number, and a clash is never skipped. While you're on a hidden step, whatever hides it is shown open.

Working out a definition can settle the type of a *name around it*, which is a parameter of a function that it's inside, or the name of a `let rec` that it's inside. If the definition is folded, its last step tells you so. With `add` folded in `fun n -> let add x = n + x in add 1`, that step says "Working it out also made `n` : Int."

To have a definition start folded, put `# given` alone on the line above, and start its own line with `let`. The last example does that.

## Short steps
Once a class has seen the obvious steps, you can pass over them. In a lesson, `s` turns short steps on or off, without moving. They start off in each new lesson. While they're on, the top line says so, and stepping, 3 and Enter in the outline pass over these routine steps in solving:
- one that gives its type to a number, a truth value, a text, a use of a parameter or a use of a built-in function
- one that only finds that an equation is already true, or that the shapes match
- the one for a whole `let … in …`
- the one that says how general a definition is, if it has no parameters before its `=` and no unknown left in its type. Stepping still stops there just when the definition is folded and the step says "Working it out also made", since no other step would tell what it settled.

Every step keeps its number, and both lists keep their rows. Enter on a link goes to that link's step, even if it's routine.

## Keys
| Where | Key | What it does |
|-|-|-|
| Editor | Ctrl-R | Starts a lesson, or puts the cursor at the mistake |
| | Ctrl-O, Ctrl-N | Loads one of nine examples, or clears the program |
| | Ctrl-Z | Undoes a change, including those two |
| | Ctrl-Alt-_ | Redoes a change that was undone |
| | Ctrl-Q | Quits |
| Lesson | →, Space, Page Down | Takes the next step that isn't hidden or passed over |
| | ←, Backspace, Page Up | Goes back to the last one |
| | 1, 2, 3, Home, End | Jumps to a stage, to the start or to the end |
| | ↑, ↓ | Picks a part, to light it and see its type so far |
| | s | Turns short steps on or off |
| | d | Shows the outline |
| | e or Esc, q | Goes back to the editor, or quits |
| Outline | ↑, ↓ | Picks a definition, and lights it. Stepping works here too |
| | f, a | Folds or opens it, or opens all |
| | o | Opens it and those around and inside it, and folds the others |
| | Enter | Opens it and those around it, and goes to where its solving begins, or to an earlier clash |
| | d or Esc | Puts the outline away |
| Clash | ↓, ↑ | Steps back along a chain, or returns toward the clash |
| | Tab | Switches between the chains |
| | Enter | Rewinds to when that link's equation was solved, and opens whatever hides that step. End returns to the clash |

Your program is printed when you quit, so you can paste it in next time. Before it come any that Ctrl-O or Ctrl-N replaced, oldest first, unless they were blank or exactly an example. The line `# ----` goes between programs, and one that comes up more than once is printed only in its last place.

## The language
| | |
|-|-|
| Values | `1`, `true`, `"text"`, `(a, b)`, `[a, b, c]`, `fun x y -> x` |
| Definitions | `let f x = … in …`, `let rec f x = … in …` |
| Using them | `f a b`, `if … then … else …`, `# a comment` |
| Operators, loosest first | `\|\|`, then `&&`, then `==` `<` `>`, then `::` `++`, then `+` `-`, then `*` |
| Built in | `fst`, `snd`, `head`, `tail`, `empty`, `not` |

`::` and `++` group to the right, together, so `"a" ++ "b" :: []` means `"a" ++ ("b" :: [])`. The other operators group to the left.

Types are written `Int`, `Bool`, `Text`, `[Int]`, `(Int, Bool)` and `Int -> Bool`, and an unknown is `?3`. In a chain, `_` stands for whatever in a type the chain isn't about. Programs are only typed, and never run.

A type's *shape* is its outermost level: Int, Bool, Text, a list, a pair or a function. A definition is *general* in an unknown if any type will do there, as it will for `x` in `let id x = x`.

## What's proved
Stet's compiler has proved these rules for every program. The proofs start from the equations that the source demands, and stop at which pieces of source a caption lights. The next section says what each one leaves to the tests.

**No type ever contains itself.** Solving an unknown is refused exactly when its solution contains it, and changes nothing but that unknown.

**Each use of a general definition gets fresh unknowns.** A definition is made general in exactly the unsolved unknowns of its type, apart from those that it shares with the names on its list of names around it. That list has every parameter and every `let rec` name that the definition is inside. Every use of a finished definition gets a copy of its type, with a brand-new unknown for each general one. No general unknown is left in the copy, and copying changes no existing type.

**A solved equation holds.** Its two sides are the same type from the step that solves it, or says that it's already true, and they stay so after every later step. One that's split into smaller equations holds by the time that the next numbered one begins. If solving ends with no clash, every equation holds, and only then does the lesson give the program's type. A clash is only reported between two different shapes, or between an unknown and a larger type that contains it.

**A clash points to the source that demanded its types.** Every clash has two chains, which start at the part whose equation failed and contradict each other about it. Each link follows from the next by the equation that it cites, and picking a link lights that equation's source.

If two shapes clash, each chain ends at a piece of source that itself demands that shape, and those two pieces are lit. If a type would contain itself, both chains end where that unknown came from. At least one piece of source is then blamed and lit, and each is one that a link cites. Tracing the chains and finding the blame never crash, unless the stack or memory runs out, and finding the blame always ends.

**Folds and short steps skip the right steps.** A *stop* is a step that → and ← should land on. A clash is always a stop, and so is the step that gives the program's type. With short steps off, any other step is a stop exactly when no folded definition hides it. Short steps take away just the routine stops, and keep any that has a name to list after "Working it out also made". A folded definition's last stop lists a name around it exactly when one of the definition's equations solved an unknown in that name's type.

The keys →, Home, 1, 2 and 3, and Enter in the outline, all land on a stop unless they're refused. Enter on a link opens any fold that hides the step that it goes to.

**Folding and short steps never move the lesson.** Folding or opening a definition, or turning short steps on or off, leaves the current step, its types and its chains as they were.

**Loading an example or pressing Ctrl-N loses no program.** The one that's replaced is kept, unless it's blank or an example, and so are all that were kept before. The list to print on quitting has each of those, and ends with the editor's program unless that's blank.

**The program's box shows lit source first.** It fills its rows. While it leaves out a row of any lit or underlined piece, it shows no row that's outside all of those pieces.

## What's only tested

### Where the proofs stop
| About | It's tested, and not proved, that |
|-|-|
| Reading a program | A program gets the right equations, each with the right piece of source, and the built-in functions get the right types. |
| The screen | The captions have the right words, everything is drawn correctly, and each key runs the right command. |
| Fresh unknowns | A definition counts as finished at the right time. Its list of names around it has no other name. No later equation reaches a general unknown. |
| Solving | A program that has a type gets its most general one. |
| Clashes | Tracing the chains ends. If a type would contain itself, the blamed pieces are the ones that make it deeper. |
| What's skipped | Each definition has the right parts, and a key folds the right definitions. Each equation is marked as the right kind, such as a number's. The names after "Working it out also made" are those whose types now read differently. |
| Where a key lands | A key lands on the right step, so → misses no stop. ← lands on a stop at all. |
| Other steps | Folding and short steps change none of the steps besides the current one. |
| Kept programs | The rest of the list is in the right order, and it's really printed. |
| The program's box | Each piece is on the rows that the box takes it to be on, and the right rows come first if they don't all fit. |

Some things are checked as the program runs. Those are indexes and arithmetic outside the chains and the blame, that an equation names only the program's parts, and that a definition's general unknowns are still unsolved when it's copied. If a check fails, that key is undone and the lecture goes on.

### What the tests try
The tests use random programs, and fourteen list recursions with a student's slips in them, such as `head` for `tail` or missing parentheses. About a thousand programs that have one slip are all tried, and those with two or three are sampled.
- They get the same type as from a separate, textbook version of the algorithm, and clash just when it finds no type.
- The equations that a clash's chains cite, with the definitions that those use, are enough for a clash by themselves. If one slip makes a type contain itself, and the chains use no finished definition, they don't clash without the blamed pieces.
- In programs that are built to have known culprits, just those are blamed.
- For each single slip, and wherever two of sixteen general functions are used on each other, the blamed pieces demand the shapes of the extra levels.
- On the screen, each step or link that's about an equation lights just the source that demands it, and a clash lights just its culprits.
- Going back finds each step as it was. With the same folds, and short steps the same way, it's drawn just as it was the first time, whichever keys lead there.
- After random folds and moves, with short steps on and off, the step, the folds, the rows of both lists and the names after "Working it out also made" agree with a slow model. Folding changes no stop's lights, and short steps change nothing below the top line.
- Deep programs are read the same with all their parentheses as with the fewest.
- A program is the same whether its line breaks are ordinary ones or a word processor's, and no pasted character up to U+FFFF starts a row without starting a line.
- Ctrl-R brings a mistake into view, and each blank or invisible character that's refused is named by its code.
- Random keys in the editor and in a lesson break nothing, in windows of random sizes.
- A key that would take too much time or memory is refused, the lesson goes on, and nothing about it is printed on quitting.

## Where things are
| In src/ | What it has |
|-|-|
| main | Starting on the terminal, and printing the programs on quitting |
| source, tokens, syntax, demands | Reading a program, and the equations that it demands |
| types | The graph of types |
| solver, chains, blame | Solving the equations, explaining a clash, and finding what makes a type contain itself |
| chain_rules, proofs/ | What's claimed of a clash's chains, and the lemmas behind each module's claims |
| outline, folds, fold_rules | The definitions, what folding them hides, and what's claimed of that |
| pace | Which steps are routine, and what's claimed of short steps |
| lesson, viewer | A lesson's steps, and what the user has folded and picked as she moves through them |
| app, examples | The editor and the kept programs, and the nine examples |
| budget | Giving up on a key that takes too much time or memory |
| notation, narration, clash_narration | Types and steps in words |
| view, editor_view, lesson_view | The whole screen, the editor, and a lesson's frame with the keys that move through it |
| lists_view, chains_view, outline_view | The three things that can fill the middle of a lesson, each with its own keys |
| program_box, caption_box, key_help, panes | The rest of a lesson's screen, and the styles and scrolling rows that its boxes share |
| samples.tests, exercises.tests, textbook.tests | Random programs, list recursions with slips, and the model that they're checked against |
| screens.tests, reading.tests, solving.tests | Helpers for the tests, which press keys and read the screen, read a program, and solve one |

A module's tests are beside it, in the .tests file of the same name. test/run.stet checks the built program on a terminal, which test/driver.stet runs for it. `stet test --scripts` runs all the tests, and `stet prove` checks the proofs.
