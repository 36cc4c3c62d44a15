// What the search for a chain keeps true, and why that makes the chain a shortest one.
part of chain

spec fn is_by_start(by_start: Map<Id, List<Judgment>>) -> Bool {
  every start, judgments in by_start {
    every judgment in judgments { judgment.from == start }
  }
}

spec fn is_listed(by_start: Map<Id, List<Judgment>>, judgment: Judgment) -> Bool {
  by_start.get(judgment.from) is some(judgments) and judgments.has(judgment)
}

// It's a merge, or else it leads from the animal of `from` to that of `to`.
spec fn is_useful(herd: Herd, from: Id, to: Id, judgment: Judgment) -> Bool {
  judgment.is_same or (herd.are_one(judgment.from, from) and herd.are_one(judgment.to, to))
}

spec fn merges_are_within_animals(herd: Herd) -> Bool {
  every _, record in herd.records {
    every made in record.matches { herd.are_one(made.first, made.second) }
  }
}

spec fn lists_useful(herd: Herd, from: Id, to: Id, by_start: Map<Id, List<Judgment>>) -> Bool {
  is_by_start(by_start) and merges_are_within_animals(herd) and every judgment: Judgment {
    is_listed(by_start, judgment)
      == (is_saved(herd, judgment) and is_useful(herd, from, to, judgment))
  }
}

// Each record but the start was reached by a listed judgment, from one that's a step nearer.
spec fn is_tree(by_start: Map<Id, List<Judgment>>, from: Id, visits: Map<Id, Visit>) -> Bool {
  visits.get(from)?.distance == 0 and every id, visit in visits {
    if visit.reached_by is some(judgment) {
      judgment.to == id
        and is_listed(by_start, judgment)
        and visits.get(judgment.from) is some(nearer)
        and visit.distance == nearer.distance + 1
    } else {
      id == from
    }
  }
}

// Each judgment from this record leads to one that's at most a step further away.
spec fn is_explored(by_start: Map<Id, List<Judgment>>, visits: Map<Id, Visit>, id: Id) -> Bool {
  visits.get(id) is some(here)
    and if by_start.get(id) is some(judgments) {
      every judgment in judgments {
        visits.get(judgment.to) is some(next) and next.distance <= here.distance + 1
      }
    }
}

// The search reaches the end of any chain that could go on to `to`, by no more judgments.
proof fn no_chain_is_shorter(
  herd: Herd,
  from: Id,
  to: Id,
  by_start: Map<Id, List<Judgment>>,
  visits: Map<Id, Visit>,
  chain: [Judgment],
  end: Id,
) {
  require lists_useful(herd, from, to, by_start), is_tree(by_start, from, visits)
  require every id, _ in visits { is_explored(by_start, visits, id) }
  require is_chain(herd, chain, from, end), crossings(chain) == 0 or herd.are_one(end, to)
  claim visits.get(end) is some(visit) and visit.distance <= chain.size
  claim if crossings(chain) == 0 { herd.are_one(from, end) }

  if chain.last() is some(final) {
    earlier = chain[..chain.size - 1]
    no_chain_is_shorter(herd, from, to, by_start, visits, earlier, final.from)
    prove is_listed(by_start, final)
  }
}
