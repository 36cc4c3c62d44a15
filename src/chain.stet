// Finds the judgments that make two records the same animal, or different ones.
import ./herd { Damage, Herd }
import ./record { Id, Review }

// One judgment, turned to face the way that the chain runs.
pub data Judgment { from: Id, to: Id, is_same: Bool, review: Review }

// Returns the shortest chain of judgments from one record to the other, or none if they're
// undecided. Between two animals, exactly one judgment in it is a difference.
pub fn between(herd: Herd, from: Id, to: Id) -> List<Judgment>? {
  if herd.relation(from, to) is :undecided { return none }

  reached_by = search(judgments_by_start(herd, from, to), from)
  var chain = List<Judgment>(), at = copy to
  while at != from {
    judgment = reached_by.get(at)
      else fail Damage { id: to, problem: "isn't joined to {from} by the saved judgments" }
    chain.push(judgment)
    at = judgment.from
  }

  chain.reverse()
  chain
}

// Lists the judgments that lead away from each record. A difference only leads from the animal of
// `from` to that of `to`, since a chain that crossed back would show nothing.
fn judgments_by_start(herd: Herd, from: Id, to: Id) -> Map<Id, List<Judgment>> {
  var by_start = Map<Id, List<Judgment>>()
  for id, record in herd.records {
    if record.link is some(link) {
      for (start, end) in [(link.first, link.second), (link.second, link.first)] {
        if herd.current.get(start) != herd.current[id] {
          fail Damage { id, problem: "was merged by a judgment about {start}, another animal" }
        }

        judgment = Judgment { from: start, to: end, is_same: true, review: link.review }
        by_start.get_or_insert(start, []).push(judgment)
      }
    }

    for other, review in record.differences {
      for (start, end) in [(id, other), (other, id)] {
        if herd.current.get(start) == herd.current[from]
            and herd.current.get(end) == herd.current[to] {
          judgment = Judgment { from: start, to: end, is_same: false, review }
          by_start.get_or_insert(start, []).push(judgment)
        }
      }
    }
  }

  by_start
}

// Searches breadth first, and returns the judgment by which each record was first reached.
fn search(by_start: Map<Id, List<Judgment>>, from: Id) -> Map<Id, Judgment> {
  var reached_by = Map<Id, Judgment>(), waiting = Deque<Id>()
  waiting.push_back(from)
  while waiting.pop_front() is some(id) {
    for judgment in by_start.get(id) else continue {
      if judgment.to == from or reached_by.has(judgment.to) { continue }
      reached_by[judgment.to] = judgment
      waiting.push_back(judgment.to)
    }
  }

  reached_by
}
