import ./record { Link, Match, Record, Review }
import ./samples { Model, Sample, Step, review, sample_herd, seen }

fn spelled(herd: Herd, from: Id, to: Id) -> Text {
  chain = between(herd, from, to) else return "undecided"
  chain.map(step => "{step.from}{if step.is_same { "=" } else { "/" }}{step.to}").join(" ")
}

test "a chain has the records that reviewers compared, and not the forwarding links" {
  var herd = sample_herd()
  _ = herd.merge("A", "B", review())
  _ = herd.merge("A", "C", review())
  _ = herd.declare_different("D", "C", review())
  _ = herd.merge("D", "E", review())
  expect spelled(herd, "B", "C") == "B=A A=C"
  expect spelled(herd, "B", "E") == "B=A A=C C/D D=E"
  expect spelled(herd, "E", "B") == "E=D D/C C=A A=B"
  expect spelled(herd, "A", "A") == ""
  expect spelled(herd, "A", "F") == "undecided"
}

test "of two differences, the nearer is shown" {
  var herd = sample_herd()
  _ = herd.declare_different("A", "F", review())
  _ = herd.declare_different("C", "F", review())
  _ = herd.merge("A", "B", review())
  _ = herd.merge("B", "D", review())
  _ = herd.merge("D", "C", review())
  expect spelled(herd, "B", "F") == "B=A A/F"
  expect spelled(herd, "D", "F") == "D=C C/F"
}

test "of two equal chains, the same one is shown in whatever order they were saved" {
  var pairs: List<(Id, Id)> = [("A", "B"), ("B", "D"), ("A", "C"), ("C", "D")]
  pairs.swap(0, each(0..4))
  pairs.swap(1, each(1..4))
  pairs.swap(2, each(2..4))
  var herd = sample_herd()
  for (first, second) in pairs { _ = herd.merge(first, second, review()) }
  expect spelled(herd, "A", "D") == "A=B B=D"
}

test "a link whose judgment is about other records is damage" {
  matches = Set.of([Match { first: "A", second: each("A", "Z"), review: review() }])
  herd = Herd.of([
    Record { ..seen("A", 1), absorbed: Set.of(["B"]) },
    Record { ..seen("B", 2), link: Link { to: "A" }, matches },
  ])
  expect between(herd, "A", "B") fails Damage { .. }
}

// Tries every way from one sample to the other that uses no step twice and at most one difference.
fn fewest_steps(steps: [Step], from: Sample, to: Sample) -> Int? {
  if from == to { return 0 }

  var lengths = List<Int>()
  for step in steps {
    if step.first != from and step.second != from { continue }
    next = if step.first == from { step.second } else { step.first }
    left = steps.filter(other => other != step and (step.is_same or other.is_same))
    if fewest_steps(left, next, to) is some(length) { lengths.push(length + 1) }
  }

  lengths.min()
}

// Drawn steps seldom leave a choice of chains, so this tries each way to have one.
test "between two animals of three, with any differences, the chain is a shortest one" {
  ones = [Sample.a, :b, :c]
  others = [Sample.d, :e, :f]
  var herd = sample_herd(), steps = List<Step>()
  for first in ones {
    for second in others {
      if each(false, true) { continue }
      expect herd.declare_different(first.id, second.id, review()) == :recorded
      steps.push(Step { is_same: false, first, second })
    }
  }

  for (first, second) in [(Sample.a, Sample.b), (:b, :c), (:d, :e), (:e, :f)] {
    expect herd.merge(first.id, second.id, review()) is :merged(..)
    steps.push(Step { is_same: true, first, second })
  }

  for from in Sample.all {
    for to in Sample.all {
      expect between(herd, from.id, to.id)?.size == fewest_steps(steps, from, to)
    }
  }
}

test "whatever would be refused has a shortest, unbroken chain of judgments that were made" (
  steps: List<Step>,
  from: Sample,
  to: Sample,
) {
  var herd = sample_herd(), model = Model {}
  for number, step in steps {
    numbered = Review { ..review(), note: "{number}" }
    _ = model.accepts(step)
    if step.is_same {
      _ = herd.merge(step.first.id, step.second.id, numbered)
    } else {
      _ = herd.declare_different(step.first.id, step.second.id, numbered)
    }
  }

  are_same = model.are_same(from, to)
  saved = copy model.standing
  are_different = not model.accepts(Step { is_same: true, first: from, second: to })
  found = between(herd, from.id, to.id)
  expect (found is not none) == (are_same or are_different)
  chain = found else return

  var at = from.id
  for judgment in chain {
    step = steps[judgment.review.note.to_int() else panic("each note is a number")]
    expect Set.of([step.first.id, step.second.id]) == Set.of([judgment.from, judgment.to])
    expect judgment.is_same == step.is_same and judgment.from == at
    at = judgment.to
  }

  expect at == to.id
  expect fewest_steps(saved, from, to) == chain.size
  expect chain.count(judgment => not judgment.is_same) == if are_different { 1 } else { 0 }
}
