# Types Worked Out Live

A full-screen terminal program for showing how a compiler works out types that nobody wrote down. Type a short program, and step through three stages: each part gets an unknown type, the source demands equations, and those are solved one at a time. Each step lights the source behind it. On a clash, you can follow both chains of reasoning back to the source that demanded each type.

    stet build
    tmp/main

It's laid out for a terminal of 80 by 24 or larger. Type this, press Ctrl-R, and then step with → or skip ahead with End:

    let inc x = x + 1 in
    inc true

It ends in a clash, with a chain for each side:

    ╭ Why Int -> _? ───────────────────────╮╭ Why Bool -> _? ──────────────────────╮
    │ ↓ inc : Int -> _               a use ││ ↓ inc : Bool -> _             a call │
    │ ↓ inc : Int -> _      the definition ││ ● true : Bool          a truth value │
    │ ↓ x : Int             same parameter ││                                      │
    │ ● x : Int                          + ││                                      │

## Keys
| Where | Key | What it does |
|-|-|-|
| Editor | Ctrl-R | Starts working out the types |
| | Ctrl-O, Ctrl-N | Loads one of eight examples, or clears the program |
| | Ctrl-Z | Undoes a change, including those two |
| | Ctrl-Q | Quits |
| Lesson | →, Space, Page Down | Takes the next step |
| | ←, Backspace, Page Up | Goes back a step |
| | 1, 2, 3, Home, End | Jumps to a stage, to the start or to the end |
| | ↑, ↓ | Picks a part, to light it and see its type so far |
| | e or Esc, q | Goes back to the editor, or quits |
| Clash | ↓, ↑ | Steps back along a chain, or returns toward the clash |
| | Tab | Switches between the chains |
| | Enter | Rewinds to when that link's equation was solved. End returns to the clash |

Your program is printed when you quit, so you can paste it in next time.

## The language
| | |
|-|-|
| Values | `1`, `true`, `"text"`, `(a, b)`, `[a, b, c]`, `fun x y -> x` |
| Definitions | `let f x = … in …`, `let rec f x = … in …` |
| Using them | `f a b`, `if … then … else …`, `# a comment` |
| Operators, loosest first | `\|\|`, then `&&`, then `==` `<` `>`, then `::` `++`, then `+` `-`, then `*` |
| Built in | `fst`, `snd`, `head`, `tail`, `empty`, `not` |

Types are written `Int`, `Bool`, `Text`, `[Int]`, `(Int, Bool)` and `Int -> Bool`, and an unknown is `?3`. In a chain, `_` is a piece of a type that the chain isn't about. Programs are only typed, and never run.

## What's proved
- No type ever contains itself. Solving an unknown is refused exactly when its solution contains it, and changes nothing but that unknown.
- Copying a type gives each of its general unknowns a brand-new unknown of its own, leaves none of the general ones in the copy, and doesn't change any existing type. Deciding which unknowns are general, making a copy for every use, and keeping the original's shape are only tested.

## What's only tested
- Made-up programs get the same type as from a separate, textbook version of the algorithm, and clash just when it finds no type.
- In their clashes, each link follows from the equation that it cites, and each chain ends at source that demands its type.
- When a type would contain itself, each piece that's blamed is one that a link cites. In programs that are built to have known culprits, just those are blamed.
- In made-up programs, each step or link that's about an equation lights just the source that demands it.
- Going back finds each step as it was.
- The parser, the captions and the screen, including random keys in windows of random sizes.

Indexes and arithmetic are checked as the program runs. If a check fails, that key is undone and the lecture goes on.

## Where things are
| In src/ | What it has |
|-|-|
| tokens, syntax, demands | Reading a program, and the equations that it demands |
| types, proofs/types | The graph of types, with its claims and their proofs |
| solver, chains, blame | Solving the equations, explaining a clash, and finding what makes a type contain itself |
| lesson, app | Stepping, and what the user is looking at |
| notation, narration, clash_narration | Types and steps in words |
| view, editor_view, lesson_view, panes | The screen and its keys |
| samples.tests, textbook.tests | Made-up programs, and the model that they're checked against |
