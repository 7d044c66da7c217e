// Which lots went into which. Nothing here looks at a weight, so a gram counts as much as a tonne.
// A set of lots is a list of flags, with one for each lot.
import ./lots { Lot }
import ./records { LotId }

// Whether some of `ancestor` went into the lot, by any number of steps. A lot counts as its own
// ancestor. The ranks are only here to end the recursion, and `are_in_order` lets every input by.
pub spec fn descends(lots: [Lot], id: Int, ancestor: Int) -> Bool {
  decreases rank_of(lots, id)

  if id == ancestor { return true }
  0 <= id < lots.size and any input in lots[id].inputs {
    is_ranked_below(lots, input.lot, id) and descends(lots, input.lot, ancestor)
  }
}

pub spec fn rank_of(lots: [Lot], id: Int) -> Int {
  if 0 <= id < lots.size { lots[id].rank } else { 0 }
}

pub spec fn is_ranked_below(lots: [Lot], lower: Int, higher: Int) -> Bool {
  0 <= lower < lots.size and 0 <= higher < lots.size and lots[lower].rank < lots[higher].rank
}

// Each lot has a rank of its own, above those that it was made from. So one pass over the lots, by
// rank, follows every line.
pub spec fn are_in_order(lots: [Lot]) -> Bool {
  have_own_ranks(lots) and every id, lot in lots {
    every input in lot.inputs { is_ranked_below(lots, input.lot, id) }
  }
}

pub spec fn have_own_ranks(lots: [Lot]) -> Bool {
  every id, lot in lots {
    lot.rank < lots.size and every other in 0..id { lots[other].rank != lot.rank }
  }
}

// Whether each lot is still there, with all that went into it.
pub spec fn keeps_inputs(earlier: [Lot], later: [Lot]) -> Bool {
  earlier.size <= later.size and every id, lot in earlier {
    every input in lot.inputs { later[id].inputs.has(input) }
  }
}

// Lists the lots by rank.
pub fn in_order(lots: [Lot]) -> List<LotId> {
  proved require have_own_ranks(lots)
  claim result.size == lots.size
  claim every id, lot in lots { result[lot.rank] == id }
  claim every rank, id in result { id < lots.size and lots[id].rank == rank }

  var order = List<LotId>.filled(lots.size, 0)
  for id, lot in lots { order[lot.rank] = id }

  // There are as many ranks as lots, so none is left over.
  proof pigeonhole_in_range(lots, lot => lot.rank, 0, lots.size)
  order
}

// Returns new ranks, which put the flagged lots after all the others and keep the order otherwise.
pub fn ranks_with_last(lots: [Lot], flags: [Bool]) -> List<Size> {
  proved require have_own_ranks(lots)
  require flags.size == lots.size
  claim result.size == lots.size
  claim every id, rank in result {
    rank < lots.size and every other in 0..id { result[other] != rank }
  }

  claim every lower in 0..lots.size {
    every higher in 0..lots.size {
      is_kept_below = flags[lower] == flags[higher] and lots[lower].rank < lots[higher].rank
      if is_kept_below or (flags[higher] and not flags[lower]) { result[lower] < result[higher] }
    }
  }

  var order: List<LotId> = List.filled_by(lots.size, id => id)
  order.sort_by(id => lots[id].rank + if flags[id] { lots.size } else { 0 })
  var ranks = List<Size>.filled(lots.size, 0)
  for rank, id in order { ranks[id] = rank }
  ranks
}

// Whether each lot on the path went straight into the next.
pub spec fn is_path(lots: [Lot], path: [LotId], from: Int, to: Int) -> Bool {
  path.size > 0 and path[0] == from and path[path.size - 1] == to and every i in 1..path.size {
    path[i] < lots.size and any input in lots[path[i]].inputs { input.lot == path[i - 1] }
  }
}

// Flags each lot that descends from one of the flagged `roots`.
pub fn descendants(lots: [Lot], roots: [Bool]) -> List<Bool> {
  proved require are_in_order(lots)
  require roots.size == lots.size
  claim result.size == lots.size
  claim every id in 0..lots.size {
    result[id] == any root in 0..lots.size { roots[root] and descends(lots, id, root) }
  }

  var flags: List<Bool> = copy roots
  for rank, id in in_order(lots) {
    invariant flags.size == lots.size and every other in 0..lots.size {
      is_reached = any root in 0..lots.size { roots[root] and descends(lots, other, root) }
      (not roots[other] or flags[other])
        and if flags[other] { is_reached } else { not is_reached or lots[other].rank >= rank }
    }

    if lots[id].inputs.any(input => flags[input.lot]) { flags[id] = true }
  }

  flags
}

pub fn descendants_of(lots: [Lot], root: LotId) -> List<Bool> {
  proved require are_in_order(lots)
  require root < lots.size
  claim result.size == lots.size
  claim every id in 0..lots.size { result[id] == descends(lots, id, root) }

  descendants(lots, List.filled_by(lots.size, id => id == root))
}

// Flags each lot that one of the flagged `leaves` descends from.
pub fn ancestors(lots: [Lot], leaves: [Bool]) -> List<Bool> {
  proved require are_in_order(lots)
  require leaves.size == lots.size
  claim result.size == lots.size
  claim every id in 0..lots.size {
    result[id] == any leaf in 0..lots.size { leaves[leaf] and descends(lots, leaf, id) }
  }

  var flags: List<Bool> = copy leaves
  order = in_order(lots)
  for rank in reverse 0..lots.size {
    invariant flags.size == lots.size and every other in 0..lots.size {
      is_reached = any leaf in 0..lots.size { leaves[leaf] and descends(lots, leaf, other) }
      if flags[other] { is_reached } else { not leaves[other] }
    }

    // No ancestor is missed, since each flagged lot that the loop has passed has its inputs
    // flagged.
    invariant has_parents_flagged(lots, flags, rank)

    id = order[rank]
    if not flags[id] { continue }
    prove every leaf in 0..lots.size {
      every input in lots[id].inputs {
        if descends(lots, leaf, id) { descends(lots, leaf, input.lot) }
      }
    } by {
      if descends(lots, leaf, id) { descent_is_transitive(lots, leaf, id, input.lot) }
    }

    flag_inputs(edit flags, lots[id])
  }

  prove every leaf in 0..lots.size {
    every id in 0..lots.size {
      if leaves[leaf] and descends(lots, leaf, id) { flags[id] }
    }
  } by {
    if leaves[leaf] and descends(lots, leaf, id) {
      flags_reach_every_ancestor(lots, flags, leaf, id)
    }
  }

  flags
}

pub fn ancestors_of(lots: [Lot], leaf: LotId) -> List<Bool> {
  proved require are_in_order(lots)
  require leaf < lots.size
  claim result.size == lots.size
  claim every id in 0..lots.size { result[id] == descends(lots, leaf, id) }

  ancestors(lots, List.filled_by(lots.size, id => id == leaf))
}

fn flag_inputs(edit flags: List<Bool>, lot: Lot) {
  claim flags.size == old flags.size
  claim every id in 0..flags.size {
    flags[id] == ((old flags)[id] or any input in lot.inputs { input.lot == id })
  }

  for input in lot.inputs { flags[input.lot] = true }
}

pub fn flagged(flags: [Bool]) -> List<LotId> {
  // It has each flagged lot, once and in order, and no other.
  claim every id: LotId { result.has(id) == (id < flags.size and flags[id]) }
  claim result == range_list(0, flags.size).filter(id => flags[id])

  var ids = List<LotId>()
  for id, is_flagged in flags {
    if is_flagged { ids.push(id) }
  }

  ids
}

// Returns one way by which fruit went from a lot into its descendant, with both ends.
pub fn path(lots: [Lot], from: LotId, to: LotId) -> List<LotId> {
  proved require are_in_order(lots) and to < lots.size and descends(lots, to, from)
  claim is_path(lots, result, from, to)

  reached = descendants_of(lots, from)
  var found: List<LotId> = [to]
  while found[0] != from {
    invariant is_path(lots, found, found[0], to)

    parent = lots[found[0]].inputs.first_where(input => reached[input.lot])
      else panic("a descendant has a parent on the way to its ancestor")
    found.insert(0, parent.lot)
  }

  found
}

// The rest of this file is only for the proofs.

spec fn has_parents_flagged(lots: [Lot], flags: [Bool], from: Int) -> Bool {
  flags.size == lots.size and every id in 0..lots.size {
    if lots[id].rank >= from and flags[id] {
      every input in lots[id].inputs { input.lot < lots.size and flags[input.lot] }
    }
  }
}

pub proof fn descent_is_transitive(lots: [Lot], id: Int, middle: Int, ancestor: Int) {
  require descends(lots, id, middle) and descends(lots, middle, ancestor)

  about descends(lots, id, middle), descends(lots, middle, ancestor)
  claim descends(lots, id, ancestor)

  decreases rank_of(lots, id)

  if id != middle {
    descent_is_transitive(lots, parent_toward(lots, id, middle), middle, ancestor)
  }
}

// Making more lots doesn't change where an earlier one came from.
pub proof fn descent_is_settled(earlier: [Lot], later: [Lot], id: Int, ancestor: Int) {
  require are_in_order(earlier) and earlier.is_prefix_of(later) and id < earlier.size
  claim descends(later, id, ancestor) == descends(earlier, id, ancestor)
  decreases rank_of(earlier, id)

  if id != ancestor and descends(earlier, id, ancestor) {
    descent_is_settled(earlier, later, parent_toward(earlier, id, ancestor), ancestor)
  }

  if id != ancestor and descends(later, id, ancestor) {
    descent_is_settled(earlier, later, parent_toward(later, id, ancestor), ancestor)
  }
}

// No ancestor is lost when ingredients are added, however the ranks change.
pub proof fn descent_is_kept(earlier: [Lot], later: [Lot], id: Int, ancestor: Int) {
  require keeps_inputs(earlier, later) and are_in_order(later)
  claim if descends(earlier, id, ancestor) { descends(later, id, ancestor) }
  decreases rank_of(earlier, id)

  if id != ancestor and descends(earlier, id, ancestor) {
    descent_is_kept(earlier, later, parent_toward(earlier, id, ancestor), ancestor)
  }
}

// Ranks rise all along a path, so one that takes a step can't end where it began.
pub proof fn path_rises(lots: [Lot], way: [LotId], from: Int, to: Int, at: Int) {
  require are_in_order(lots) and is_path(lots, way, from, to) and 1 <= at < way.size
  claim is_ranked_below(lots, from, way[at])
  decreases at

  if at > 1 { path_rises(lots, way, from, to, at - 1) }
}

pub proof fn ancestor_comes_first(lots: [Lot], id: Int, ancestor: Int) {
  claim if descends(lots, id, ancestor) { ancestor == id or is_ranked_below(lots, ancestor, id) }
  decreases rank_of(lots, id)

  if id != ancestor and descends(lots, id, ancestor) {
    ancestor_comes_first(lots, parent_toward(lots, id, ancestor), ancestor)
  }
}

proof fn flags_reach_every_ancestor(lots: [Lot], flags: [Bool], id: Int, ancestor: Int) {
  require has_parents_flagged(lots, flags, 0) and 0 <= id < lots.size and flags[id]
  require descends(lots, id, ancestor)
  claim 0 <= ancestor < lots.size and flags[ancestor]
  decreases rank_of(lots, id)

  if id != ancestor {
    flags_reach_every_ancestor(lots, flags, parent_toward(lots, id, ancestor), ancestor)
  }
}

pub spec fn parent_toward(lots: [Lot], id: Int, ancestor: Int) -> Int {
  require id != ancestor and descends(lots, id, ancestor)
  claim is_ranked_below(lots, result, id) and descends(lots, result, ancestor)
  claim any input in lots[id].inputs { input.lot == result }

  lots[id].inputs.first_where(
    input => is_ranked_below(lots, input.lot, id) and descends(lots, input.lot, ancestor)
  )?.lot else 0
}
