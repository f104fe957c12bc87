// Gathers a chain from the stored sales.
part of state

// Whether `chain` has open sales as they're stored, each once, with every promise that's been made
// to them and every open sale that made one.
pub spec fn State.is_chain(self, chain: [Linked]) -> Bool {
  ids = chain.map(linked => linked.id)
  @are_open_and_distinct(ids) and every linked in chain { @is_gathered(linked, ids) }
}

spec fn State.are_open_and_distinct(self, ids: [Text]) -> Bool {
  ids.all_distinct(id => id) and every id in ids { @has_open(id) }
}

pub spec fn State.has_open(self, id: Str) -> Bool { @sales.row(id)?.outcome is some(:open) }

spec fn State.are_joined(self, id: Str, other: Str) -> Bool {
  @has_promise(id, other) or @has_promise(other, id)
}

spec fn State.has_promise(self, from: Str, to: Str) -> Bool {
  @sales.row(from) is some(source) and source.proceeds.promises.has(to)
}

spec fn State.is_gathered(self, linked: Linked, ids: [Text]) -> Bool {
  identical(@sales.row(linked.id), some(linked.sale))
    and linked.late_until is none
    and has_promises_of(linked, @promising(linked.id), ids)
}

spec fn has_promises_of(linked: Linked, sources: [(Text, Sale)], ids: [Text]) -> Bool {
  open = sources.filter(row => row.1.outcome is :open)
  settled = sources.filter(row => row.1.outcome is :settled(_))
  terminated = sources.filter(row => row.1.outcome is :terminated(_))
  linked.received == settled.sum(row => promised(row.1, linked.id))
    and linked.lost == terminated.map(row => row.0)
    and linked.links.size == open.size
    and every at, link in linked.links {
      ids.get(link.from) == open[at].0 and link.amount == promised(open[at].1, linked.id)
    }
}

// The chain that this open sale is in. It's the same whichever of its sales is named.
pub fn State.chain(self, id: Str) -> List<Linked> {
  require @is_open(id)
  claim result.any(linked => linked.id == id) and @is_chain(result)

  ids = @chain_ids(id)
  ids.map(to => @gather(to, ids))
}

// The open sales that promises join to this open one, in either direction and however far.
fn State.chain_ids(self, id: Str) -> List<Text> {
  claim result.has(id)
  claim if @has_open(id) { @are_open_and_distinct(result) }
  claim every member in result {
    if @open_neighbours(member) returns others {
      every other in others { result.has(other) }
    }
  }

  reached = graph.reachable([Text(id)], each_id => @open_neighbours(each_id))
  spec found = reached.keys()
  prove found.all_distinct(each_id => each_id)
  ids = reached.keys().sorted()
  prove every other: Text { ids.has(other) == reached.has(other) }
  ids
}

fn State.open_neighbours(self, id: Str) -> List<Text> {
  claim every other: Text {
    result.has(other) == (@has_open(other) and @are_joined(id, other))
  }

  sources = @sales.all_with_key(it => it.pays_for, id).keys()
  paid_for = @sale(id).proceeds.promises.keys()
  prove every other: Text { sources.has(other) == @has_promise(other, id) }
  prove every other: Text { paid_for.has(other) == @has_promise(id, other) }
  prove every other: Text { (sources + paid_for).has(other) == @are_joined(id, other) }
  (sources + paid_for).filter(other => @is_open(other))
}

fn State.is_open(self, id: Str) -> Bool {
  claim result == @has_open(id)

  @sales.read(id, sale => sale.is_open()) == true
}

// The sale `to`, with what's promised to it. `ids` are those of its chain.
fn State.gather(self, to: Str, ids: [Text]) -> Linked {
  claim result.id == to and @is_gathered(result, ids)

  var linked = Linked { id: to, sale: @sale(to), received: 0, links: [] }
  sources = @sources_of(to)
  for done, (source_id, source) in sources {
    invariant linked.id == to
      and identical(@sales.row(to), some(linked.sale))
      and linked.late_until is none
    invariant has_promises_of(linked, sources[..done], ids)

    amount = source.proceeds.promises.get(to) else panic("the index found this promise")
    match source.outcome {
      :open => {
        from = ids.find(source_id) else panic("a chain has its open sources")
        linked.links.push(Link { from, amount })
      }
      :settled(_) => linked.received += amount
      :terminated(_) => linked.lost.push(source_id)
    }
  }

  linked
}
