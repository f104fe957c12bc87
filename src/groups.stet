// Which of some linked sales can settle on one day, and which of those have to settle together.
// A sale is known here by its position, and a set of sales is a Bool for each.
part proofs/groups

import ./money { Aud, Payment }

// Proceeds that are promised from the sale at `from`.
pub data Link { from: Size, amount: Payment }

// `gap` is how much a sale needs from its links.
pub data Need { gap: Aud, links: [Link] }

pub fn proceeds_from(links: [Link], group: [Bool]) -> Aud {
  claim result == arriving(links, group)

  links.sum(link => if group[link.from] { link.amount } else { 0 })
}

pub spec fn arriving(links: [Link], group: [Bool]) -> Aud {
  links.sum(link => if group.get(link.from) == true { link.amount } else { 0 })
}

spec fn pays_its_way(needs: [Need], group: [Bool]) -> Bool {
  group.size == needs.size and every at in 0..needs.size {
    if group[at] { needs[at].gap <= arriving(needs[at].links, group) }
  }
}

pub spec fn is_within(part: [Bool], whole: [Bool]) -> Bool {
  part.size == whole.size and every at in 0..part.size {
    if part[at] { whole[at] }
  }
}

// All of the candidates that can settle. It starts from all of them and drops those that fall
// short, since building up from those that can settle alone would miss sales that pay for each
// other.
pub fn largest_group(needs: [Need], candidates: [Bool]) -> List<Bool> {
  require candidates.size == needs.size

  // Nobody in it is a cent short, and nobody who could settle is left out.
  claim is_within(result, candidates) and pays_its_way(needs, result)
  claim every other: List<Bool> {
    if is_within(other, candidates) and pays_its_way(needs, other) { is_within(other, result) }
  }

  var group = copy candidates
  loop {
    var has_dropped = false
    for at, need in needs {
      if group[at] and proceeds_from(need.links, group) < need.gap {
        group[at] = false
        has_dropped = true
      }
    }

    if not has_dropped { return group }
  }
}

// Whether the sale at `buyer` could settle in this group if it, and no other, had `extra` more.
spec fn settles_with_extra(
  needs: [Need],
  candidates: [Bool],
  group: [Bool],
  buyer: Size,
  extra: Aud,
) -> Bool {
  group.size == needs.size
    and is_within(group, candidates)
    and group.get(buyer) == true
    and every at in 0..needs.size {
      if group[at] {
        needs[at].gap <= arriving(needs[at].links, group) + if at == buyer { extra } else { 0 }
      }
    }
}

spec fn is_enough(needs: [Need], candidates: [Bool], buyer: Size, extra: Aud) -> Bool {
  any group: List<Bool> { settles_with_extra(needs, candidates, group, buyer, extra) }
}

// The least extra money with which the sale at `buyer` could settle, if nobody else finds any. It
// counts the proceeds of all the candidates that could settle once that sale can.
pub fn least_top_up(needs: [Need], candidates: [Bool], buyer: Size) -> Aud {
  require candidates.size == needs.size, buyer < needs.size

  // No amount would help a sale that isn't a candidate.
  proved require candidates[buyer]

  // It's enough, and nothing less is.
  claim result >= 0
  claim is_enough(needs, candidates, buyer, result)
  claim every extra: Aud {
    if 0 <= extra < result { not is_enough(needs, candidates, buyer, extra) }
  }

  var topped_up = copy needs
  topped_up[buyer].gap = 0

  // The sale could now settle alone, so the largest group has it.
  prove pays_its_way(topped_up, List.filled_by(needs.size, at => at == buyer))
  group = largest_group(topped_up, candidates)
  max(0, needs[buyer].gap - proceeds_from(needs[buyer].links, group))
}

// The sales, of `size` in all, that are in one of these groups.
pub spec fn members(groups: [List<Size>], size: Int) -> [Bool] {
  range_list(0, size).map(at => groups.any(group => group.any(member => member == at)))
}

// Whether `group` can settle once the sales in `gone` have.
spec fn can_follow(needs: [Need], gone: [Bool], group: [Bool]) -> Bool {
  group.size == needs.size and gone.size == needs.size and every at in 0..needs.size {
    if group[at] {
      not gone[at]
        and needs[at].gap <= arriving(needs[at].links, gone) + arriving(needs[at].links, group)
    }
  }
}

// Whether `group` can go next, and no part of it could go without the rest.
spec fn must_go_together(needs: [Need], gone: [Bool], group: [Bool]) -> Bool {
  can_follow(needs, gone, group) and every part: List<Bool> {
    if is_within(part, group) and part.has(true) and can_follow(needs, gone, part) {
      is_within(group, part)
    }
  }
}

// Splits the candidates that can settle into groups, in an order in which they can. Each group has
// to settle at one moment, because no part of it could go first.
pub fn in_order(take needs: List<Need>, candidates: [Bool]) -> List<List<Size>> {
  require candidates.size == needs.size

  // Nobody in them is a cent short, and nobody who could settle is left out.
  claim is_within(members(result, candidates.size), candidates)
  claim pays_its_way(old needs, members(result, candidates.size))
  claim every other: List<Bool> {
    if is_within(other, candidates) and pays_its_way(old needs, other) {
      is_within(other, members(result, candidates.size))
    }
  }

  // No group needs the proceeds of a later one, and none could be split.
  claim every turn in 0..result.size {
    must_go_together(
      old needs,
      members(result[..turn], candidates.size),
      members([result[turn]], candidates.size),
    )
  }

  spec at_first = needs
  var left = largest_group(needs, candidates), groups = List<List<Size>>()
  spec all = left
  while left.has(true) {
    invariant needs.size == all.size and is_split(all, members(groups, all.size), left)
    invariant every at in 0..needs.size {
      identical(needs[at].links, at_first[at].links)
        and needs[at].gap
          == at_first[at].gap - arriving(at_first[at].links, members(groups, all.size))
    }

    invariant pays_its_way(at_first, members(groups, all.size))

    // Each group was the smallest that could go at its turn, and later ones don't change that.
    invariant every turn in 0..groups.size {
      must_go_together(
        at_first,
        members(groups[..turn], all.size),
        members([groups[turn]], all.size),
      )
    }

    spec gone = members(groups, all.size)
    spec earlier = needs
    prove every at in 0..needs.size {
      if left[at] { needs[at].gap <= arriving(needs[at].links, left) }
    } by {
      proceeds_add_up(needs[at].links, all, gone, left)
    }

    group = smallest_group(needs, left)
    prove must_go_together(at_first, gone, group)
    for at, edit need in needs {
      invariant every other in 0..all.size {
        identical(needs[other].links, earlier[other].links)
          and needs[other].gap
            == earlier[other].gap
              - (if other < at { arriving(earlier[other].links, group) } else { 0 })
      }

      need.gap -= proceeds_from(need.links, group)
      if group[at] { left[at] = false }
    }

    spec so_far = groups
    groups.push(positions(group))
    prove members([groups[so_far.size]], all.size) == group
    prove is_split(members(groups, all.size), gone, group)
  }

  groups
}

// Like `in_order`, but a sale that can do without those in `last` goes before them, and so isn't
// put in a group with one.
pub fn in_order_with_last(
  take needs: List<Need>,
  candidates: [Bool],
  last: [Size],
) -> List<List<Size>> {
  require candidates.size == needs.size

  all = largest_group(needs, candidates)
  first = largest_group(needs, List.filled_by(all.size, at => all[at] and not last.has(at)))
  first_groups = in_order(needs, first)
  for edit need in needs { need.gap -= proceeds_from(need.links, first) }
  first_groups + in_order(needs, List.filled_by(all.size, at => all[at] and not first[at]))
}

// A part of `ready` that can settle, and that has no smaller part which can.
fn smallest_group(needs: [Need], ready: [Bool]) -> List<Bool> {
  proved require pays_its_way(needs, ready)
  claim is_within(result, ready) and pays_its_way(needs, result)
  claim every part: List<Bool> {
    if is_within(part, result) and part.has(true) and pays_its_way(needs, part) {
      is_within(result, part)
    }
  }

  var group = copy ready
  for at in reverse 0..group.size {
    invariant every part: List<Bool> {
      if is_within(part, group) and part.has(true) and pays_its_way(needs, part) {
        every tried in at..group.size {
          if group[tried] { part[tried] }
        }
      }
    }

    if not group[at] { continue }
    group[at] = false
    rest = largest_group(needs, group)
    if rest.has(true) { group = rest } else { group[at] = true }
  }

  group
}

pub fn positions(group: [Bool]) -> List<Size> {
  claim every at in 0..group.size { result.any(member => member == at) == group[at] }

  var found = List<Size>()
  for at, is_member in group {
    if is_member { found.push(at) }
  }

  found
}
