// How the proceeds of sets of sales add up.
part of groups

// Whether `whole` is made of the two parts, with no sale in both.
pub spec fn is_split(whole: [Bool], part: [Bool], rest: [Bool]) -> Bool {
  part.size == whole.size and rest.size == whole.size and every at in 0..whole.size {
    whole[at] == (part[at] or rest[at]) and not (part[at] and rest[at])
  }
}

pub proof fn proceeds_add_up(links: [Link], whole: [Bool], part: [Bool], rest: [Bool]) {
  require is_split(whole, part, rest)
  claim arriving(links, whole) == arriving(links, part) + arriving(links, rest)
}

pub proof fn more_sales_bring_more(links: [Link], part: [Bool], whole: [Bool]) {
  require is_within(part, whole)
  claim arriving(links, part) <= arriving(links, whole)
}
