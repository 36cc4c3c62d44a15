import ./agreement { expect_agreement, judge }
import ./record { Correction, Link }
import ./samples { Model, Step, january, review, sample_herd, seen }

fn forwarding(record: Record, to: Id) -> Record { Record { ..record, link: Link { to } } }

fn listing(record: Record, id: Id) -> Record { Record { ..record, absorbed: Set.of([id]) } }

test "an identifier leads through several links, in whatever order the records were read" {
  herd = Herd.of([
    forwarding(seen("A", 3), "B"),
    seen("D", 1),
    listing(seen("C", 1), "B"),
    forwarding(listing(seen("B", 2), "A"), "C"),
  ])
  expect herd.current[each("A", "B", "C")] == "C"
  expect herd.current["D"] == "D"
  expect herd.head_count() == 2
}

test "an animal is named by its earliest sighting, or of two on one day by the first identifier" {
  var herd = sample_herd()
  _ = herd.merge("F", "C", review())
  expect herd.name_of(each("C", "F")) == "C"
  _ = herd.merge("C", "A", review())
  expect herd.name_of("F") == "A" and herd.name_of("D") == "D"
}

test "a record that's listed but has no link is still its own animal" {
  expect Herd.of([listing(seen("A", 1), "B"), seen("B", 2)]).head_count() == 2
}

test "links that loop, dangle or aren't listed are damage" {
  a = listing(seen("A", 1), "B")
  b = listing(seen("B", 1), "A")
  expect Herd.of([forwarding(a, "B"), forwarding(b, "A")]) fails Damage { id: "A", .. }
  expect Herd.of([forwarding(a, "A")]) fails Damage { id: "A", .. }
  expect Herd.of([forwarding(b, "A")]) fails Damage { id: "B", .. }
  expect Herd.of([seen("A", 1), forwarding(b, "A")]) fails Damage { id: "B", .. }
  expect Herd.of([a, a]) fails Damage { id: "A", .. }
}

test "a difference within one animal is damage" {
  var a = listing(seen("A", 1), "B")
  a.differences["B"] = review()
  expect Herd.of([a, forwarding(seen("B", 2), "A")]) fails Damage { id: "A", .. }
}

test "a merge is refused through other merges on both sides" {
  var herd = sample_herd()
  expect herd.declare_different("A", "C", review()) == :recorded
  expect herd.merge("A", "B", review()) == :merged("B", "A")
  expect herd.merge("D", "C", review()) == :merged("D", "C")
  expect herd.merge("B", "D", review()) == :refused
  expect herd.merge("D", "B", review()) == :refused
  expect herd.declare_different("D", "B", review()) == :confirmed
  expect herd.declare_different("B", "D", review()) == :repeated
  expect herd.declare_different("B", "A", review()) == :refused
}

test "a record is the same animal as itself" {
  var herd = sample_herd()
  expect herd.merge("A", "A", review()) == :repeated
  expect herd.declare_different("A", "A", review()) == :refused
}

test "judgments agree with the model, and their records read back" (steps: List<Step>) {
  var herd = sample_herd(), model = Model {}
  for step in steps {
    judge(edit herd, edit model, step)
    expect_agreement(herd, model)
  }
}

// A and C both forward to B, and each holds the match that merged it: A with B, and C with A.
fn herd_of_three() -> Herd {
  var herd = sample_herd()
  _ = herd.merge("A", "B", review())
  _ = herd.merge("C", "A", review())
  herd
}

test "a corrected date renames an animal and reorders the histories, and leaves the links alone" {
  var herd = herd_of_three()
  herd.correct("B", Correction { date: january(5) })
  expect herd.name_of("C") == "A" and herd.current["C"] == "B"
  expect herd.histories().map(animal => animal.map(record => copy record.id).join(""))
    == ["E", "D", "ACB", "F"]
  expect Herd.of(herd.records.values()) == herd
}

test "correcting a sighting back leaves its record as it was added" {
  var herd = herd_of_three()
  herd.correct("A", Correction { date: january(8), note: "calf" })
  herd.correct("A", Correction { date: january(1), place: "Purros" })
  herd.correct("A", Correction { date: january(3), place: "Hoanib", note: "" })
  expect herd == herd_of_three()
}

test "a move that would change an answer isn't allowed" {
  made = Match { first: "C", second: "A", review: review() }
  expect not herd_of_three().allows(
    each(
      Move { id: "C", change: :relink("A") },
      Move { id: "C", change: :relink("E") },
      Move { id: "D", change: :relink("B") },
      Move { id: "C", change: :drop_matches([SavedMatch { made, holder: "C" }]) },
      Move { id: "C", change: :drop_matches([SavedMatch { made, holder: "A" }]) },
      Move { id: "B", change: :add_matches([SavedMatch { made, holder: "A" }]) },
      Move { id: "D", change: :add_matches([SavedMatch { made, holder: "C" }]) },
    )
  )
}

test "once the moves are made, a change to one record splits the animal" {
  var herd = herd_of_three()
  judgment = herd.judgment_of("B", "A") else panic("they were compared")
  expect not herd.is_ready("A", judgment)
  herd.rearrange(Move { id: "A", change: :absorb(["C"]) })
  herd.rearrange(Move { id: "C", change: :relink("A") })
  herd.rearrange(Move { id: "B", change: :cite("A") })
  expect herd.current["C"] == "B"

  split = herd.with_retraction(Retraction { judgment, review: review() }, "A", is_split: true)
  expect split.current["C"] == "A" and split.head_count() == 5
  expect split.judgment_of("A", "B") is none and split.judgment_of("A", "C") is not none
}
