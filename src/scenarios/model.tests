// Compares the commands' answers with the model in src/samples.tests.
import server/scenarios { run_command }
import /src/samples { Action, Day, Model, Sample, Step }
import ./helpers { command_for, output_of }
import ./setups { with_samples }

// What `history` should print.
pub fn histories_of(model: Model) -> Text {
  by_day = Sample.all.sorted_by(sample => model.day(sample))
  by_day
    .filter(sample => model.name(sample) == sample.id)
    .map(earliest => {
      animal = by_day.filter(sample => model.are_same(sample, earliest))
      rows = animal.map(sample => "  2027-01-0{model.day(sample)}  {sample.id}  Hoanib\n")
      "{earliest.id}: {animal.size.with_noun("sighting")}\n{rows.join("")}"
    })
    .join("\n")
}

// Runs a retraction, and checks what it prints and its exit code against the model.
pub fn retract_against_model(edit model: Model, first: Sample, second: Sample) {
  were_same = model.are_same(first, second)
  outcome = run_command("retract {first.id} {second.id} --by Uapi")
  answer = model.retract(first, second)
  why = output_of("why {first.id} {second.id}")
  expect outcome.exit_code == if answer == :refused { 1 } else { 0 }
  expect outcome.stdout == match answer {
    :refused => "Refused: no judgment compares {first.id} and {second.id}.\n{why}"
    :already_retracted => "Already retracted: {why}"
    :retracted => {
      verb = if were_same { "is the same as" } else { "is different from" }
      parts = [first, second].map(sample => {
        size = Sample.all.count(other => model.are_same(sample, other))
        "{model.name(sample)} ({size.with_noun("sighting")})"
      })

      is_split = were_same and not model.are_same(first, second)
      sequel = if is_split { "Split into {parts.join(" and ")}.\n" } else { why }
      "Retracted: {first.id} {verb} {second.id}.\n{sequel}"
    }
  }
}

fn redate_against_model(edit model: Model, sample: Sample, day: Day) {
  was = model.day(sample)
  model.redate(sample, day)
  expect output_of("correct {sample.id} --date 2027-01-0{day}")
    == if day == was {
      "Already correct: {sample.id}.\n"
    } else {
      "Corrected {sample.id}.\n  was  2027-01-0{was}  Hoanib\n  now  2027-01-0{day}  Hoanib\n"
    }
}

// Checks that `judgments` has just the model's rows for this sample's animal, in any order.
pub fn expect_judgments(model: Model, sample: Sample) {
  about = (model.standing + model.retracted).filter(step => {
    model.are_same(step.first, sample) or model.are_same(step.second, sample)
  })

  lines = output_of("judgments {sample.id}").lines().map(line => copy line)
  expect lines[0] == "{model.name(sample)}: {about.size.with_noun("judgment")}"
  rows = lines[1..].map(line => copy line.trim().cut_text("  ").0)
  expected = about.map(step => {
    "{step.first.id} {if step.is_same { "is the same as" } else { "is different from" }} {step.second.id}"
  })

  expect rows.filter(row => row != "retracted").sorted() == expected.sorted()
  expect rows.count(row => row == "retracted") == model.retracted.count(step => about.has(step))
}

test "the commands agree with the model" (
  steps: List<Step>,
  actions: List<Action>,
  first: Sample,
  second: Sample,
) with scenarios {
  set_time_limit(120s)
  with_samples(() => {
    var model = Model {}
    for action in steps.map(step => Action.judge(step)) + actions {
      match action {
        :judge(step) => {
          expect run_command(command_for(step)).exit_code == if model.accepts(step) { 0 } else { 1 }
        }
        :retract(choice) => {
          step = model.chosen(choice) else continue
          retract_against_model(edit model, step.second, step.first)
        }
        :redate(sample, day) => redate_against_model(edit model, sample, day)
      }
    }

    retract_against_model(edit model, first, second)
    for step in copy model.retracted { retract_against_model(edit model, step.first, step.second) }
    for sample in Sample.all { expect_judgments(model, sample) }
    expect output_of("history") == histories_of(model)
    expect output_of("count") == "{model.head_count().with_noun("giraffe")} in 6 sightings\n"
  })
}
