// Finds the judgments that make two records the same animal, or different ones.
import ./herd { Damage, Herd }
import ./record { Id, Judgment, Record }

part chain_proofs

// Each of these judgments was saved, and is turned to begin where the last ended. At most one is a
// difference, since two would show nothing.
pub spec fn is_chain(herd: Herd, chain: [Judgment], from: Id, to: Id) -> Bool {
  (every judgment in chain { is_saved(herd, judgment) })
    and crossings(chain) <= 1
    and (every i in 1..chain.size { chain[i - 1].to == chain[i].from })
    and if chain.size == 0 {
      from == to
    } else {
      chain[0].from == from and chain[chain.size - 1].to == to
    }
}

pub spec fn crossings(chain: [Judgment]) -> Int { chain.count(judgment => not judgment.is_same) }

spec fn is_saved(herd: Herd, judgment: Judgment) -> Bool {
  any _, record in herd.records { is_saved_in(record, judgment) }
}

spec fn is_saved_in(record: Record, judgment: Judgment) -> Bool {
  record.holds(judgment) or record.holds(judgment.turned())
}

// Returns the shortest chain of judgments from one record to the other, or none if they're
// undecided. Between two animals, exactly one judgment in it is a difference.
pub fn between(herd: Herd, from: Id, to: Id) -> List<Judgment>? {
  require herd.records.has(from), herd.records.has(to)
  claim if succeeds {
    (result is not none) == (herd.are_one(from, to) or herd.stand_apart(from, to))
  }

  claim if succeeds and result is some(chain) {
    is_chain(herd, chain, from, to) and (crossings(chain) == 0) == herd.are_one(from, to)
  }

  claim if succeeds and result is some(chain) {
    every other: List<Judgment> {
      if is_chain(herd, other, from, to) { chain.size <= other.size }
    }
  }

  if herd.relation(from, to) is :undecided { return none }

  by_start = judgments_by_start(herd, from, to)
  visits = search(by_start, from)
  if not visits.has(to) {
    fail Damage { id: to, problem: "isn't joined to {from} by the saved judgments" }
  }

  prove every other: List<Judgment> {
    if is_chain(herd, other, from, to) { visits[to].distance <= other.size }
  } by {
    no_chain_is_shorter(herd, from, to, by_start, visits, other, to)
  }

  var chain = List<Judgment>(), at = copy to
  while visits[at].reached_by is some(judgment) {
    invariant visits.has(at) and chain.size + visits[at].distance == visits[to].distance
    invariant every step in chain { is_saved(herd, step) }
    invariant every i in 1..chain.size { chain[i - 1].from == chain[i].to }
    invariant if chain.size == 0 {
      at == to
    } else {
      chain[0].to == to and chain[chain.size - 1].from == at
    }

    invariant crossings(chain) == if herd.are_one(at, to) { 0 } else { 1 }

    prove is_listed(by_start, judgment)
    prove is_useful(herd, from, to, judgment) and is_saved(herd, judgment)
    prove judgment.is_same == herd.are_one(judgment.from, judgment.to)
    chain.push(judgment)
    at = judgment.from
  }

  chain.reverse()
  chain
}

// Lists the judgments that lead away from each record. A difference only leads from the animal of
// `from` to that of `to`, since a chain that crossed back would show nothing.
fn judgments_by_start(herd: Herd, from: Id, to: Id) -> Map<Id, List<Judgment>> {
  claim if succeeds { lists_useful(herd, from, to, result) }

  check_merges(herd)
  var useful = List<Judgment>()
  for _, record in herd.records {
    invariant every judgment in useful {
      is_saved(herd, judgment) and is_useful(herd, from, to, judgment)
    }

    invariant every id, done in herd.records {
      every judgment: Judgment {
        if not _rest.has(id)
            and is_saved_in(done, judgment)
            and is_useful(herd, from, to, judgment) {
          useful.has(judgment)
        }
      }
    }

    useful.append(judgments_in(record).filter(judgment => {
      judgment.is_same
        or (herd.current.get(judgment.from) == herd.current.get(from)
          and herd.current.get(judgment.to) == herd.current.get(to))
    }))
  }

  // Of two chains that are equally short, the choice mustn't depend on which files hold them, since
  // a judgment that has been retracted may have decided that.
  useful.sort_by(judgment => (judgment.review.at, judgment.to[..]))
  by_start = useful.group_by(judgment => copy judgment.from)
  prove is_by_start(by_start)
  prove every judgment: Judgment { is_listed(by_start, judgment) == useful.has(judgment) }
  by_start
}

// Fails unless the saved merges join just the records that the links do. An old copy of a retired
// record, put back by hand, has no link, though other records may have been merged by way of it.
pub fn check_links_are_explained(herd: Herd) {
  check_merges(herd)
  by_start = merges_in(herd).group_by(judgment => copy judgment.from)
  var joined = Set<Id>()
  for id, end in herd.current {
    if id == end { continue }
    if not joined.has(end) { joined.extend(search(by_start, end).keys()) }
    if not joined.has(id) {
      fail Damage { id, problem: "isn't joined to {end} by the saved judgments" }
    }
  }
}

// Returns the records that would still be joined to this one, if it weren't for a judgment.
pub fn joined_without(herd: Herd, id: Id, left_out: Judgment) -> Set<Id> {
  others =
    merges_in(herd).filter(judgment => judgment != left_out and judgment.turned() != left_out)
  Set.of(search(others.group_by(judgment => copy judgment.from), id).keys())
}

fn merges_in(herd: Herd) -> List<Judgment> {
  var merges = List<Judgment>()
  for _, record in herd.records {
    merges.append(judgments_in(record).filter(judgment => judgment.is_same))
  }

  merges
}

fn check_merges(herd: Herd) {
  claim if succeeds { merges_are_within_animals(herd) }

  for id, record in herd.records {
    for made in record.matches {
      for compared in [made.first, made.second] {
        if herd.current.get(compared) != herd.current[id] {
          fail Damage { id, problem: "was merged by a judgment about {compared}, another animal" }
        }
      }
    }
  }
}

// Returns each judgment that the record holds, facing each way.
fn judgments_in(record: Record) -> List<Judgment> {
  claim every judgment: Judgment { result.has(judgment) == is_saved_in(record, judgment) }

  made = record.judgments()
  made + made.map(judgment => judgment.turned())
}

// How a record was first reached, and by how many judgments. The search's start has none.
data Visit { reached_by: Judgment?, distance: Int }

// Searches breadth first.
fn search(by_start: Map<Id, List<Judgment>>, from: Id) -> Map<Id, Visit> {
  proved require is_by_start(by_start)
  claim is_tree(by_start, from, result)
  claim every id, _ in result { is_explored(by_start, result, id) }

  var visits = Map<Id, Visit>(), frontier: List<Id> = [from], distance = 0
  visits[from] = Visit { reached_by: none, distance }
  while not frontier.is_empty() {
    invariant is_tree(by_start, from, visits)
    invariant every id in frontier { visits.get(id)?.distance == distance }
    invariant every id, visit in visits {
      visit.distance <= distance and (frontier.has(id) or is_explored(by_start, visits, id))
    }

    var next = List<Id>()
    for at, id in frontier {
      invariant is_tree(by_start, from, visits)
      invariant every other in frontier { visits.get(other)?.distance == distance }
      invariant every other in next {
        visits.get(other) is some(visit) and visit.distance == distance + 1
      }

      invariant every other, visit in visits {
        visit.distance <= distance + 1
          and (frontier[at..].has(other) or next.has(other) or is_explored(by_start, visits, other))
      }

      next.append(explore(by_start, from, edit visits, id))
    }

    frontier = next
    distance += 1
  }

  visits
}

// Visits the records that are one judgment on from this one, and returns those that are new.
fn explore(
  by_start: Map<Id, List<Judgment>>,
  from: Id,
  edit visits: Map<Id, Visit>,
  id: Id,
) -> List<Id> {
  proved require is_by_start(by_start), is_tree(by_start, from, visits), visits.has(id)
  proved require every _, visit in visits { visit.distance <= visits[id].distance + 1 }
  claim is_tree(by_start, from, visits)
  claim is_explored(by_start, visits, id)
  claim every other: Id {
    if result.has(other) {
      not (old visits).has(other)
        and visits.get(other) is some(visit)
        and visit.distance == (old visits)[id].distance + 1
    } else {
      visits.get(other) == (old visits).get(other)
    }
  }

  distance = visits[id].distance + 1
  judgments = by_start.get(id) else return []
  var reached = List<Id>()
  for at, judgment in judgments {
    invariant is_tree(by_start, from, visits)
    invariant every done in judgments[..at] {
      visits.get(done.to) is some(visit) and visit.distance <= distance
    }

    invariant every other: Id {
      if reached.has(other) {
        not (old visits).has(other)
          and visits.get(other) is some(visit)
          and visit.distance == distance
      } else {
        visits.get(other) == (old visits).get(other)
      }
    }

    if visits.has(judgment.to) { continue }
    visits[judgment.to] = Visit { reached_by: judgment, distance }
    reached.push(judgment.to)
  }

  reached
}
