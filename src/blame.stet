// Finds the source to blame when a type would have to contain itself.
//
// The two chains start at one part and lead to one unknown, so together they make a loop: down the
// chain of the shallower type, and back up the other. Each link on the way may put levels around
// the unknown or take some off. The levels that are left over make the one type deeper.
import ./chains { Descent, Link }
import ./demands { Demand }
import ./source { Span }
import ./syntax { PartId }

// Returns the pieces of source that make the deep chain's type deeper than the shallow one's,
// starting with the nearest to the clash.
pub fn wrappers(demands: [Demand], shallow: [Link], deep: [Link]) -> List<Span> {
  // The chains can end at two places in one use's type, as in `head`'s, so this closes the loop.
  closed = shallow + [deep[deep.size - 1]]
  var down = closed[..], up = deep, blamed = Set<Span>()

  // If the chains meet early and still differ in depth, the rest of them is another loop.
  while depth(down[0]) < depth(up[0]) {
    (i, j) = first_meeting(down, up)
    hops = hops_along(demands, down[..=i])
      + hops_along(demands, up[..=j]).reversed().map(hop => Hop { ..hop, added: -hop.added })
    culprits = left_over(hops, depth(down[0]))
    for hop in reverse hops {
      if culprits.has(hop.piece) { blamed.add(hop.piece) }
    }

    (down, up) = (down[i..], up[j..])
  }

  blamed.keys()
}

fn depth(link: Link) -> Size { link.place.position.size }

// Finds the first links at which both chains have reached the same type, and the deep one has come
// down more levels. That's a conflict already, even if they go on to different places inside it,
// as they do from `p` in `(fst p == snd p, p == (y, p))`.
fn first_meeting(shallow: [Link], deep: [Link]) -> (Size, Size) {
  var visits = Map<PartId, List<Size>>()
  for i, link in shallow { visits.get_or_insert(link.place.part, []).push(i) }

  (shallow_reach, deep_reach) = (reaches(shallow), reaches(deep))
  for j, link in deep {
    for i in visits.get(link.place.part) else continue {
      reach = max(shallow_reach[i], deep_reach[j])
      if shallow[i].place.position.first_items(reach) == link.place.position.first_items(reach)
          and depth(deep[0]) - depth(link) > depth(shallow[0]) - depth(shallow[i]) {
        return (i, j)
      }
    }
  }

  panic("both chains end at the same place")
}

// For each link, how many of its outer levels the chain has depended on so far. It has only carried
// the inner ones along.
fn reaches(links: [Link]) -> List<Size> {
  var earlier = links[0].place.position, carried = earlier.size
  links.map(link => {
    carried = min(carried, shared_levels(earlier, link.place.position))
    earlier = link.place.position
    Size(depth(link) - carried)
  })
}

// How many of their innermost levels are the same.
fn shared_levels(one: [Descent], other: [Descent]) -> Size {
  var count = 0
  while count < min(one.size, other.size)
      and one[one.size - 1 - count] == other[other.size - 1 - count] {
    count += 1
  }

  count
}

// From one link to the next, a piece adds levels, or takes them off if `added` is negative. It does
// that inside the outermost `skipped` ones, as `wrap` adds a list from `?1 -> _` to `_ -> [?1]`.
data Hop { piece: Span, added: Int, skipped: Size }

fn hops_along(demands: [Demand], links: [Link]) -> List<Hop> {
  List.filled_by(links.size - 1, index => {
    (from, to) = (links[index].place.position, links[index + 1].place.position)
    Hop {
      piece: demands[links[index].demand else panic("a demand ties it to the next link")].source,
      added: to.size - from.size,
      skipped: min(from.size, to.size) - shared_levels(from, to),
    }
  })
}

// Where a level came from. Those that the loop starts with are counted from the outside.
type Giver = piece(Span) | start(Size)

// Goes around the loop from a type with `count` levels, and returns who gave it the extra ones.
fn left_over(hops: [Hop], count: Size) -> Set<Span> {
  // The outermost level is last, since a type can be very deep and changes near the outside.
  var levels = List.filled_by(count, index => Giver.start(index)).reversed()
  var taken = Map<Giver, List<Giver>>()
  for hop in hops {
    for _ in 0..hop.added { levels.insert(levels.size - hop.skipped, :piece(hop.piece)) }
    for _ in hop.added..0 {
      taken.get_or_insert(:piece(hop.piece), []).push(levels.remove(levels.size - 1 - hop.skipped))
    }
  }

  // The loop ends in the part where it began, so the outer levels are the ones that it began with.
  levels.reverse()
  for index, giver in levels[..count] { taken[:start(index)] = [giver] }

  // A piece that takes a level off and puts one on, as `::` can, only hands it on.
  var culprits = Set<Span>()
  for extra in levels[count..] {
    var giver = extra
    while taken.get_or_insert(giver, []).pop() is some(earlier) { giver = earlier }
    :piece(piece) = giver else panic("a level from the start leads to the one that replaced it")
    culprits.add(piece)
  }

  culprits
}
