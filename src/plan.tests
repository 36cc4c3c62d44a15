import ./agreement { expect_agreement, judge }
import ./record { Correction, Retraction }
import ./samples { Action, Model, Sample, Step, january, review, sample_herd }

// Stops after `crash_at` moves, if there are as many. No move may change an answer.
fn retract(edit herd: Herd, edit model: Model, step: Step, crash_at: Int?) {
  judgment = herd.judgment_of(step.first.id, step.second.id) else panic("the model has it")
  plan = to_retract(herd, judgment)
  for made, move in plan.moves {
    if made == crash_at { return }
    herd.rearrange(move)
    expect_agreement(herd, model)
  }

  if plan.moves.size == crash_at { return }
  herd = herd.with_retraction(Retraction { judgment, review: review() }, plan.keeper, plan.is_split)
  expect model.retract(step.first, step.second) == :retracted
  expect_agreement(herd, model)
}

test "judgments, retractions and corrections agree with the model, wherever one is interrupted" (
  earlier: List<Step>,
  actions: List<(Action, u8?)>,
) {
  var herd = sample_herd(), model = Model {}
  for step in earlier { judge(edit herd, edit model, step) }
  for (action, crash) in actions {
    match action {
      :judge(step) => judge(edit herd, edit model, step)
      :retract(choice) => {
        step = model.chosen(choice) else continue
        retract(edit herd, edit model, step, crash.map(moves => Int(moves % 6)))
      }
      :redate(sample, day) => {
        herd.correct(sample.id, Correction { date: january(day) })
        model.redate(sample, day)
        expect_agreement(herd, model)
      }
    }
  }

  expect_agreement(herd, model)
}

// Drawn steps seldom make links and matches cross a split in both directions, so this tries them.
test "a row of five comes apart at each match in turn, whichever order it was merged in" {
  set_time_limit(120s)
  row = each([Sample.f, :b, :a, :e, :c], [Sample.d, :f, :e, :a, :b], [Sample.e, :a, :f, :d, :b])
  var steps = List.filled_by(4, at => Step { is_same: true, first: row[at], second: row[at + 1] })
  for at in 0..3 { steps.swap(at, each(at..4)) }

  var herd = sample_herd(), model = Model {}
  for step in steps { judge(edit herd, edit model, step) }
  first = each(0..4)
  retract(edit herd, edit model, steps[(first + 1) % 4], crash_at: 3)
  for at in 0..4 {
    step = steps[(first + at) % 4]
    if model.standing.has(step) { retract(edit herd, edit model, step, crash_at: none) }
  }

  expect herd.head_count() == 6
}
