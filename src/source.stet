// Positions in the program's text.

// A range of bytes.
pub data Span { start: Size, end: Size } where start <= end

// The span from the start of this one to the end of a later one.
pub fn Span.through(self, last: Span) -> Span { Span { start: @start, end: last.end } }

pub fn Span.text_in(self, source: Str) -> Str { source[@start..@end] }

// Counted from 1.
pub fn Span.line_in(self, source: Str) -> Int { source[..@start].count("\n") + 1 }

// Something that stops a program from being read, as opposed to a clash of types.
pub data Mistake { span: Span, message: Text }
