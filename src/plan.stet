// Works out which moves a retraction needs. The herd checks each of them before it's made.
import ./chain
import ./herd { Herd, Move, SavedMatch }
import ./record { Id, Judgment }

// After the moves, `keeper` alone holds the judgment. In a split, it precedes the other records
// that leave, and its own link is the only one between the two parts.
pub data Plan { moves: List<Move>, keeper: Id, is_split: Bool }

pub fn to_retract(herd: Herd, judgment: Judgment) -> Plan {
  if not judgment.is_same {
    return Plan {
      moves: citations(judgment, judgment.from),
      keeper: judgment.from,
      is_split: false,
    }
  }

  current = herd.current[judgment.from]
  staying = chain.joined_without(herd, current, judgment)
  animal = herd.records.values().filter(record => herd.current[record.id] == current)
  leaving = animal.filter(record => not staying.has(record.id))
  keeper = leaving.min_by(record => record.link_order())?.id else judgment.from

  // The current record that each will have afterward.
  ends =
    Map.of(animal, record => (record.id, if staying.has(record.id) { current } else { keeper }))
  moves =
    relinks(herd, ends) + handovers(herd, ends, judgment, keeper) + citations(judgment, keeper)
  Plan { moves, keeper, is_split: not leaving.is_empty() }
}

// A record that forwards to the other part is made to forward straight to the end of its own.
fn relinks(herd: Herd, ends: Map<Id, Id>) -> List<Move> {
  strays = ends.keys().filter(id => {
    id != ends[id] and herd.records[id].link is some(link) and ends[link.to] != ends[id]
  })

  listings =
    strays.group_by(id => copy ends[id]).map((id, ids) => Move { id, change: :absorb(ids) })
  listings + strays.map(id => Move { id, change: :relink(ends[id]) })
}

// The retracted match goes to the keeper, and any that's held by the wrong part goes to its own.
fn handovers(herd: Herd, ends: Map<Id, Id>, retracted: Judgment, keeper: Id) -> List<Move> {
  var added = Map<Id, List<SavedMatch>>(), dropped = Map<Id, List<SavedMatch>>()
  for holder, end in ends {
    for made in herd.records[holder].matches {
      home = if made.judgment() == retracted {
        keeper
      } else if ends[made.first] == end {
        holder
      } else {
        ends[made.first]
      }

      if home == holder { continue }
      added.get_or_insert(home, []).push(SavedMatch { made, holder })
      dropped.get_or_insert(holder, []).push(SavedMatch { made, holder: home })
    }
  }

  added.map((id, matches) => Move { id, change: :add_matches(matches) })
    + dropped.map((id, matches) => Move { id, change: :drop_matches(matches) })
}

fn citations(judgment: Judgment, keeper: Id) -> List<Move> {
  [judgment.from, judgment.to]
    .filter(id => id != keeper)
    .map(id => Move { id, change: :cite(keeper) })
}
