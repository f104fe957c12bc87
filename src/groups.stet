// Which of some linked sales can settle on one day, and which of those have to settle together.
// A sale is known here by its position, and a set of sales is a Bool for each.
import ./money { Aud, Payment }

// Proceeds that are promised from the sale at `from`.
pub data Link { from: Size, amount: Payment }

// `gap` is how much a sale needs from its links.
pub data Need { gap: Aud, links: [Link] }

pub fn proceeds_from(links: [Link], group: [Bool]) -> Aud {
  claim result == arriving(links, group)

  links.sum(link => if group[link.from] { link.amount } else { 0 })
}

spec fn arriving(links: [Link], group: [Bool]) -> Aud {
  links.sum(link => if group.get(link.from) == true { link.amount } else { 0 })
}

spec fn pays_its_way(needs: [Need], group: [Bool]) -> Bool {
  group.size == needs.size and every at in 0..needs.size {
    if group[at] { needs[at].gap <= arriving(needs[at].links, group) }
  }
}

spec fn is_within(part: [Bool], whole: [Bool]) -> Bool {
  part.size == whole.size and every at in 0..part.size {
    if part[at] { whole[at] }
  }
}

// All of the candidates that can settle. It starts from all of them and drops those that fall
// short, since building up from those that can settle alone would miss sales that pay for each
// other.
pub fn largest_group(needs: [Need], candidates: [Bool]) -> List<Bool> {
  require candidates.size == needs.size

  // Nobody in it is a cent short, and nobody who could settle is left out.
  claim is_within(result, candidates) and pays_its_way(needs, result)
  claim every other: List<Bool> {
    if is_within(other, candidates) and pays_its_way(needs, other) { is_within(other, result) }
  }

  var group = copy candidates
  loop {
    var has_dropped = false
    for at, need in needs {
      if group[at] and proceeds_from(need.links, group) < need.gap {
        group[at] = false
        has_dropped = true
      }
    }

    if not has_dropped { return group }
  }
}

// Whether the sale at `buyer` could settle in this group if it, and no other, had `extra` more.
spec fn settles_with_extra(
  needs: [Need],
  candidates: [Bool],
  group: [Bool],
  buyer: Size,
  extra: Aud,
) -> Bool {
  group.size == needs.size
    and is_within(group, candidates)
    and group.get(buyer) == true
    and every at in 0..needs.size {
      if group[at] {
        needs[at].gap <= arriving(needs[at].links, group) + if at == buyer { extra } else { 0 }
      }
    }
}

spec fn is_enough(needs: [Need], candidates: [Bool], buyer: Size, extra: Aud) -> Bool {
  any group: List<Bool> { settles_with_extra(needs, candidates, group, buyer, extra) }
}

// The least extra money with which the sale at `buyer` could settle, if nobody else finds any. It
// counts the proceeds of all the candidates that could settle once that sale can.
pub fn least_top_up(needs: [Need], candidates: [Bool], buyer: Size) -> Aud {
  require candidates.size == needs.size, buyer < needs.size

  // It's enough, and nothing less is.
  claim result >= 0
  claim if candidates[buyer] { is_enough(needs, candidates, buyer, result) }
  claim every extra: Aud {
    if 0 <= extra < result { not is_enough(needs, candidates, buyer, extra) }
  }

  var topped_up = copy needs
  topped_up[buyer].gap = 0

  // The sale could now settle alone, so the largest group has it.
  prove pays_its_way(topped_up, List.filled_by(needs.size, at => at == buyer))
  group = largest_group(topped_up, candidates)
  max(0, needs[buyer].gap - proceeds_from(needs[buyer].links, group))
}

// Splits the candidates that can settle into groups, in an order in which they can. Each group has
// to settle at one moment, because no part of it could go first.
pub fn in_order(take needs: List<Need>, candidates: [Bool]) -> List<List<Size>> {
  var left = largest_group(needs, candidates), groups = List<List<Size>>()
  while left.has(true) {
    group = smallest_group(needs, left)
    for at, edit need in needs {
      need.gap -= proceeds_from(need.links, group)
      if group[at] { left[at] = false }
    }

    groups.push(positions(group))
  }

  groups
}

// A part of `ready` that can settle, and that has no smaller part which can.
fn smallest_group(needs: [Need], ready: [Bool]) -> List<Bool> {
  var group = copy ready
  for at in reverse 0..group.size {
    if not group[at] { continue }
    group[at] = false
    rest = largest_group(needs, group)
    if rest.has(true) { group = rest } else { group[at] = true }
  }

  group
}

pub fn positions(group: [Bool]) -> List<Size> {
  var found = List<Size>()
  for at, is_member in group {
    if is_member { found.push(at) }
  }

  found
}
