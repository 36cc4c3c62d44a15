// Helpers that compare a herd with the model.
import ./chain
import ./herd { Herd }
import ./record { Id }
import ./samples { Model, Sample, Step, january, review }

fn standing_in(herd: Herd) -> Set<(Id, Id, Bool)> {
  judgments = herd.records.values().flat_map(record => record.judgments())
  Set.of(judgments.map(judgment => (judgment.from, judgment.to, judgment.is_same)))
}

pub fn expect_agreement(herd: Herd, model: Model) {
  chain.check_links_are_explained(herd)
  expect Herd.of(herd.records.values()) == herd
  expect herd.head_count() == model.head_count()
  expect standing_in(herd) == Set.of(model.standing.map(step => step.spelled()))
  for sample in Sample.all {
    expect herd.current[sample.id] == model.current(sample)
    expect herd.name_of(sample.id) == model.name(sample)
    expect herd.records[sample.id].sighting.date == january(model.day(sample))
  }
}

// Makes a judgment in the herd and in the model, which have to agree on whether it's refused.
pub fn judge(edit herd: Herd, edit model: Model, step: Step) {
  is_accepted = if step.is_same {
    herd.merge(step.first.id, step.second.id, review()) is not :refused
  } else {
    herd.declare_different(step.first.id, step.second.id, review()) is not :refused
  }

  expect is_accepted == model.accepts(step)
}
