// Sharing something that may be short. Everything that species compete for is divided here.

// Returns what each of `needs` gets. When there isn't enough, everyone gets the same fraction of
// their need, rounded down. The odd units are left in the supply, since handing them out would
// favor whoever came first.
pub fn by_need(supply: Size, needs: [Size]) -> List<Size> {
  proved require needs.sum() <= Int.max_value()
  claim never panics
  claim result.size == needs.size
  claim every i, need in needs { is_fair(result[i], supply, need, needs.sum()) }
  claim every i, need in needs { result[i] == fair_share(supply, need, needs.sum()) }

  // Nobody gets more than they need, and nothing is given out that isn't there.
  claim every i, need in needs { result[i] <= need }
  claim result.sum() <= supply

  // Less than one unit each is held back from the needy.
  claim result.sum() + needs.size >= min(supply, needs.sum())

  total_need = needs.sum()
  if total_need <= supply { return copy needs }

  var shares = List<Size>()
  for at, need in needs {
    invariant shares.size == at
    invariant shares.sum() * total_need <= supply * needs[..at].sum()
    invariant (shares.sum() + at) * total_need >= supply * needs[..at].sum()

    shares.push(need.mul_div(supply, total_need, :floor) else never)
  }

  shares
}

// A fair share is the whole need if there's enough for all. Otherwise it's the part of the supply
// that the need is of all needs, rounded down.
pub spec fn is_fair(share: Int, supply: Int, need: Int, total_need: Int) -> Bool {
  if total_need <= supply { return share == need }
  share * total_need <= supply * need < (share + 1) * total_need
}

// The one share that's fair, for claims about what's done with it.
pub spec fn fair_share(supply: Int, need: Int, total_need: Int) -> Int {
  if total_need <= max(supply, 0) { need } else { supply * need / total_need }
}

// However the needs are ordered, the same need gets the same share.
pub proof fn order_is_ignored(supply: Size, needs: [Size], reordered: [Size], i: Int, j: Int) {
  require is_permutation(needs, reordered), needs.sum() <= Int.max_value()
  require 0 <= i < needs.size, 0 <= j < reordered.size, needs[i] == reordered[j]

  claim by_need(supply, needs)[i] == by_need(supply, reordered)[j]
}

// Nobody gets less than someone who needs less.
pub proof fn needier_gets_no_less(supply: Size, needs: [Size], i: Int, j: Int) {
  require 0 <= i < needs.size, 0 <= j < needs.size, needs[i] <= needs[j]
  require needs.sum() <= Int.max_value()

  claim by_need(supply, needs)[i] <= by_need(supply, needs)[j]
}
