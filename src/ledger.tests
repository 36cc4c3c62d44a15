import ./record { Id, Review }
import ./samples { review, sample_herd }

fn at_second(second: Int) -> Review { Review { ..review(), at: Moment.from_seconds(second) } }

test "judgments are in order of time, and then of the first identifier and the second" {
  var herd = sample_herd()
  made: List<(Id, Id, Int)> = [
    ("A", "B", 3),
    ("C", "B", 2),
    ("C", "A", 2),
    ("B", "D", 2),
    ("E", "A", 1),
  ]
  for (first, second, time) in made { _ = herd.merge(first, second, at_second(time)) }
  listed = about(herd, herd.records.values())
  expect listed.map(entry => entry.judgment.from + entry.judgment.to)
    == ["EA", "BD", "CA", "CB", "AB"]
}
