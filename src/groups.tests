fn link(from: Size, amount: Payment) -> Link { Link { from, amount } }

fn order_of(gaps: [Aud], links: [List<Link>]) -> List<List<Size>> {
  needs = List.filled_by(gaps.size, at => Need { gap: gaps[at], links: links[at] })
  in_order(needs, List.filled(gaps.size, true))
}

test "a line of sales settles one at a time, up to the first that's short" {
  links: List<List<Link>> = [[link(1, 5)], [link(2, 5)], []]
  expect order_of([5, 5, 0], links) == [[2], [1], [0]]
  expect order_of([5, 5.01, 0], links) == [[2]]
  expect order_of([5, 5, 0.01], links).is_empty()
}

test "a circle settles together, unless one of its sales doesn't need it" {
  links: List<List<Link>> = [[link(2, 5)], [link(0, 5)], [link(1, 5)]]
  expect order_of([5, 5, 5], links) == [[0, 1, 2]]
  expect order_of([5, 0, 5], links) == [[1], [2], [0]]
  expect order_of([5, 5, 5.01], links).is_empty()
}

expect order_of([], []).is_empty()

type Dollars = Int where 0 <= it <= 3

// Tries every set of five sales, each as a number with a bit for each sale.
test "the groups agree with trying every set" (gaps: [Dollars; 5], promised: [[Dollars; 5]; 5]) {
  links = List.filled_by(5, to => List.filled_by(5, from => from).filter_map(from => {
    if from == to { none } else { link(from, try Payment.of(Aud(promised[to][from]))) }
  }))

  var settled = 0
  for group in order_of(gaps.map(gap => Aud(gap * 2)), links) {
    set = group.sum(at => 1 << at)
    expect (set & settled) == 0 and can_settle(gaps, promised, set, settled)
    for part in 1..set {
      if (part & set) == part { expect not can_settle(gaps, promised, part, settled) }
    }

    settled += set
  }

  for set in 1..32 {
    if (set & settled) == 0 { expect not can_settle(gaps, promised, set, settled) }
  }
}

fn can_settle(gaps: [Dollars; 5], promised: [[Dollars; 5]; 5], set: Int, settled: Int) -> Bool {
  for to in 0..5 {
    var money = 0
    for from in 0..5 {
      if from != to and ((set | settled) & (1 << from)) != 0 { money += promised[to][from] }
    }

    if (set & (1 << to)) != 0 and money < gaps[to] * 2 { return false }
  }

  true
}
