// The lemmas for links.stet.
part of state

proof fn index_misses_nothing(state: State, id: Str, found: [(Text, Sale)]) {
  require every (from, source) in found {
    identical(state.sales.row(from), some(source)) and source.proceeds.promises.has(id)
  }

  require every from: Text {
    if state.sales.row(from) is some(source) and source.proceeds.promises.has(id) {
      found.any(row => row.0 == from)
    }
  }

  require found.strictly_sorted((a, b) => a.0 < b.0)
  claim identical(found, state.promising(id))

  prove state.sales.entries().strictly_sorted((a, b) => a.0 < b.0)
  prove state.promising(id).strictly_sorted((a, b) => a.0 < b.0)
  prove every row in found {
    any stored in state.sales.entries() { identical(stored, row) }
  }

  prove every row in found {
    any stored in state.promising(id) { identical(stored, row) }
  }

  prove every stored in state.promising(id) {
    identical(state.sales.row(stored.0), some(stored.1)) and stored.1.proceeds.promises.has(id)
  }

  prove every stored in state.promising(id) {
    any row in found { identical(stored, row) }
  }

  same_members_sorted(found, state.promising(id), (a, b) => a.0 < b.0)
}
