// Programs for the teacher to start from.

pub table Example | title: Str                                | program: Str {
  separate_uses   | "Each use gets fresh unknowns"            | "let id x = x in\n(id 1, id true)"
  compose         | "Composing functions"                     | "fun f g x -> f (g x)"
  map             | "Mapping over a list"                     | mapping
  distant_clash   | "A clash, far from its causes"            | distant
  mixed_list      | "A list can't mix types"                  | "let swap p = (snd p, fst p) in\n[(1, true), swap (2, false)]"
  parameter       | "A parameter has just one type"           | "fun id ->\n  (id 1, id true)"
  partly_general  | "A definition that's only partly general" | partly
  self_call       | "A type can't contain itself"             | "fun x -> x x"
  given           | "A sort, with helpers taken as given"     | sorting
}

const mapping = """
  let rec map f xs =
    if empty xs then []
    else f (head xs) :: map f (tail xs)
  in map (fun n -> n > 0) [1, 2]
  """

const distant = """
  let twice f x = f (f x) in
  let inc n = n + 1 in
  let name = "Ada" in
  twice inc name
  """

const partly = """
  fun label ->
    let tag x = (label, x) in
    (tag 1, tag true)
  """

const sorting = """
  # given
  let rec map f xs =
    if empty xs then [] else f (head xs) :: map f (tail xs) in
  let rec insert x xs =
    if empty xs then [x]
    else if x < head xs then x :: xs
    else head xs :: insert x (tail xs) in
  let rec sort xs =
    if empty xs then [] else insert (head xs) (sort (tail xs)) in
  # given
  let double n = n * 2 in
  sort (map double [3, 1, 2])
  """
