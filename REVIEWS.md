# Reviews

## 2027-01-07, at 0537cdf
No bug found.

### Tried
- 100,000 random programs, with hidden names and nested `let` and `let rec`, against a type checker written for this review. Both gave the same 42,504 types and clashed on the same 57,496 programs. The blame was read by hand in about 30 whose types would contain themselves.
- In a real terminal: the stops of each of the ticket's programs with short steps on, short steps together with folds, 2,000 random lesson keys in each example, and resizing from 1 by 1 to 300 by 100.
- Pastes with tabs, CR LF, wide characters and odd line breaks, and pastes into a lesson and into the menu. Most control keys in the editor, and undoing several loads and clears in a row.
- A list of 5,000 items, 2,000 definitions in a chain, 2,000 nested `if`s, and types that double with each line. Each key took under 0.2 s, except as in 2 below.

### For the owner to decide
Each of these was seen, and looks deliberate. The ones likeliest to hurt are first.
1. **Quitting from an example loses her own program.** Type a program, then press Ctrl-O, Enter, Ctrl-R and `q`. Only the example is printed, with no warning. Hers was only in the undo steps. Should it be printed too, given rule 6 in NOTES.md?
2. **A one-line program can have a clash that's never shown.** In `let id x = x in not (id id … id 1)`, with 18 uses of `id`, End is refused as too much to work out, and so is → at step 182, just before the clash. With 17 it works. Each refusal takes about a second, and they queue up: after → was held there for a second, `e` went unanswered for 22 s. Should the clash be shown without its chains?
3. **Redo is hidden.** Paste a program and press Ctrl-Z, and the editor is empty. Quitting then prints nothing. Ctrl-Y and Ctrl-Shift-Z don't bring it back. Ctrl-Alt-_ does, but neither the key help nor README.md says so.
4. **A caption can be cut short though it's far shorter than the window.** At 80 by 24, step 65 of `let dup x = (x, x) in dup (dup (dup (dup (dup true))))` needs nine rows and gets eight. NOTES.md allows that, but the ticket and README.md speak only of a caption that's taller than the window. At 80 by 30 it's whole.
5. **Lit source can be out of view, and the program's box can't be scrolled.** At 80 by 24, in the sort example, press `d` and ↓. `insert` is lit on lines 4 to 7, which would fit, but the box shows lines 1 to 6.
6. **`++` and `::` group to the right together.** `"a" ++ "b" :: []` is a clash, and not a list of one text. README.md puts them on one level, and doesn't say which way any operator groups.

The gap that a clash may name only correct lines is still there, as the owner has settled: with `head xs :: [insert x (tail xs)]` in `insert`, it names `<` and `[x]`, and the slip is a link in the left chain.
