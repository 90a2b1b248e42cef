# Reviews

## 2027-01-07, at 0537cdf
No bug found.

### Tried
- 100,000 random programs, with hidden names and nested `let` and `let rec`, against a type checker written for this review. Both gave the same 42,504 types and clashed on the same 57,496 programs. The blame was read by hand in about 30 whose types would contain themselves.
- In a real terminal: the stops of each of the ticket's programs with short steps on, short steps together with folds, 2,000 random lesson keys in each example, and resizing from 1 by 1 to 300 by 100.
- Pastes with tabs, CR LF, wide characters and odd line breaks, and pastes into a lesson and into the menu. Most control keys in the editor, and undoing several loads and clears in a row.
- A list of 5,000 items, 2,000 definitions in a chain, 2,000 nested `if`s, and types that double with each line. Each key took under 0.2 s, except as in 2 below.

### For the owner to decide
Each of these was seen, and looks deliberate. The ones likeliest to hurt are first.
1. **Quitting from an example loses her own program.** Type a program, then press Ctrl-O, Enter, Ctrl-R and `q`. Only the example is printed, with no warning. Hers was only in the undo steps. Should it be printed too, given rule 6 in NOTES.md?
2. **A one-line program can have a clash that's never shown.** In `let id x = x in not (id id … id 1)`, with 18 uses of `id`, End is refused as too much to work out, and so is → at step 182, just before the clash. With 17 it works. Each refusal takes about a second, and they queue up: after → was held there for a second, `e` went unanswered for 22 s. Should the clash be shown without its chains?
3. **Redo is hidden.** Paste a program and press Ctrl-Z, and the editor is empty. Quitting then prints nothing. Ctrl-Y and Ctrl-Shift-Z don't bring it back. Ctrl-Alt-_ does, but neither the key help nor README.md says so.
4. **A caption can be cut short though it's far shorter than the window.** At 80 by 24, step 65 of `let dup x = (x, x) in dup (dup (dup (dup (dup true))))` needs nine rows and gets eight. NOTES.md allows that, but the ticket and README.md speak only of a caption that's taller than the window. At 80 by 30 it's whole.
5. **Lit source can be out of view, and the program's box can't be scrolled.** At 80 by 24, in the sort example, press `d` and ↓. `insert` is lit on lines 4 to 7, which would fit, but the box shows lines 1 to 6.
6. **`++` and `::` group to the right together.** `"a" ++ "b" :: []` is a clash, and not a list of one text. README.md puts them on one level, and doesn't say which way any operator groups.

The gap that a clash may name only correct lines is still there, as the owner has settled: with `head xs :: [insert x (tail xs)]` in `insert`, it names `<` and `[x]`, and the slip is a link in the left chain.

## 2027-01-07, a second review, at 7b4f725
One bug found.

### Bug: a pasted line is shown but left out, so a program with a clash gets a type
**Input.** Paste this, with a vertical tab as the line break after the comment, and press Ctrl-R and End. Word processors use that character or U+2028 for a soft line break, so a program that's copied from a slide or a handout can have one.

    let inc x = x + 1 in
    inc # the wrong argument
      true

In tmux: `printf 'let inc x = x + 1 in\ninc # the wrong argument\v  true' | tmux load-buffer -`, and then `tmux paste-buffer -p`.

**The right answer** is the clash between `+` and `true` at step 31, which an ordinary line break gives. The editor shows the same three lines either way, so the teacher can't tell them apart, and rule 4 in NOTES.md says that a program with no type gets a clash. Pointing to the character as a mistake would do too.

**What it did.** The editor says "Ready". The lesson shows `true` on its own row, with no line number, and ends at step 26 with "The program's type is Int -> Int. Every equation holds." Quitting prints the last two lines as one, with `�` between them.

Form feed, U+0085, U+2028 and U+2029 do the same. So does a comment on a line of its own: `let x = 1 in\n# now hide it\vlet x = true in\nx + 1` gets Int, and should clash. Outside a comment, each but form feed is refused, as "`?` isn't part of the language", though no `?` is on the screen.

### Tried
- About 900 random programs, with comments, wide characters and `# given`, reading all 40,000 steps off a terminal. The list of parts changed just as each caption said, no solution held its own unknown, and no fresh unknown had been in an earlier caption. Folds and short steps changed no caption, light or type, but for what a fold announces. The stops of short steps, and what was announced of the outermost parameters, were right.
- Clashes behind 40 nested uses of `map`, `compose`, `flip` and `swap`, and in state-passing code and Church numerals. Types that contain themselves 3,000 levels down. End and ← each took under a second.
- Four kinds of nesting, 29,000 deep. All were read, and End was refused only for nested `fun`s. A paste 400,000 deep was undone, as NOTES.md says.
- SIGTERM, SIGINT, SIGHUP and SIGQUIT in the editor, the menu and a lesson. Each printed the program. Ctrl-Z and `fg` came back to the same screen. Piped input and output are refused with a message.
- `# given` in a text, after code, twice and above a blank line. Sixteen odd or mistaken programs, invalid UTF-8, right-to-left text, and other terminals' codes for Enter, Home and End.

### For the owner to decide
1. **A mistake can be hard to find.** Paste 32 lines with an undefined name on the first. The message says "Line 1", but the editor shows the last 12 lines, and has no line numbers. A no-break space is refused as "` ` isn't part of the language", and a byte order mark with nothing between the quotes.
2. **With NO_COLOR set, one side of a clash can vanish into the other.** In `fun f -> f (f 1) 2`, `1` and the call around it are lit as one block. The caption still names both.
3. **Backspace doesn't step back on a terminal that sends it as Ctrl-H,** though it deletes in the editor there. ← works.
4. **A paste is slow on a terminal that sends it as keys.** 50 lines took under a second, 200 took 3 s, and 1,000 took 86 s.
