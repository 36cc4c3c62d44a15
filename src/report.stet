// The words that a command prints.
import printf
import time
import unicode
import ./chain
import ./herd { DifferenceOutcome, Herd, MergeOutcome }
import ./ledger
import ./record { Id, Judgment, Record, Review, Sighting }
import ./registry { AdditionOutcome, RetractionOutcome }

pub data Report { text: Text, is_refusal: Bool = false }

fn refusal(text: Str) -> Report { Report { text: "Refused: {text}", is_refusal: true } }

pub fn addition(id: Id, outcome: AdditionOutcome) -> Report {
  match outcome {
    :added => Report { text: "Added {id}.\n" }
    :already_added => Report { text: "{id} was already added.\n" }
    :taken(other) => {
      place = printf.replace_control_chars(other.place)
      refusal("{id} already names another sighting, on {other.date} at {place}.\n")
    }
  }
}

pub fn correction(id: Id, was: Sighting, now: Sighting) -> Report {
  if now == was { return Report { text: "Already correct: {id}.\n" } }
  rows = [details_row("was", was), details_row("now", now)]
  Report { text: "Corrected {id}.\n{unicode.format_table(rows, [])}" }
}

fn details_row(when: Str, sighting: Sighting) -> List<Text> {
  ["", when, "{sighting.date}", sighting.place, sighting.note]
}

pub fn merge(herd: Herd, first: Id, second: Id, outcome: MergeOutcome) -> Report {
  match outcome {
    :merged(..) => {
      // The herd is from before the merge, so each animal still has a name of its own.
      var kept = herd.name_of(first), retired = herd.name_of(second)
      if herd.records[retired].is_seen_before(herd.records[kept]) { swap(edit kept, edit retired) }
      Report { text: "Merged: {retired} now forwards to {kept}.\n" }
    }
    :confirmed | :repeated => Report { text: "Already known: {relation(herd, first, second)}" }
    :refused => refusal(relation(herd, first, second))
  }
}

pub fn difference(herd: Herd, first: Id, second: Id, outcome: DifferenceOutcome) -> Report {
  match outcome {
    :recorded => Report { text: "Recorded: {first} and {second} are different animals.\n" }
    :confirmed | :repeated => Report { text: "Already known: {relation(herd, first, second)}" }
    :refused => refusal(relation(herd, first, second))
  }
}

pub fn retraction(herd: Herd, first: Id, second: Id, outcome: RetractionOutcome) -> Report {
  match outcome {
    :retracted(judgment) => {
      sequel = if judgment.is_same and herd.current[first] != herd.current[second] {
        "Split into {animal_of(herd, first)} and {animal_of(herd, second)}.\n"
      } else {
        relation(herd, first, second)
      }

      Report { text: "Retracted: {first} {verb(judgment)} {second}.\n{sequel}" }
    }
    :already_retracted => Report { text: "Already retracted: {relation(herd, first, second)}" }
    :never_judged =>
      refusal("no judgment compares {first} and {second}.\n{relation(herd, first, second)}")
  }
}

fn animal_of(herd: Herd, id: Id) -> Text {
  current = herd.current[id]
  "{herd.name_of(id)} ({herd.current.count((_, end) => end == current).with_noun("sighting")})"
}

// Says what's known about two records, followed by the judgments that show it.
pub fn relation(herd: Herd, first: Id, second: Id) -> Text {
  steps = chain.between(herd, first, second) else return "{first} and {second} are undecided.\n"
  verdict = if steps.all(judgment => judgment.is_same) {
    "the same animal"
  } else {
    "different animals"
  }

  rows = steps.map(judgment => judgment_row(judgment))
  "{first} and {second} are {verdict}.\n{unicode.format_table(rows, [])}"
}

fn verb(judgment: Judgment) -> Str {
  if judgment.is_same { "is the same as" } else { "is different from" }
}

fn judgment_row(judgment: Judgment) -> List<Text> {
  review_row("{judgment.from} {verb(judgment)} {judgment.to}", judgment.review)
}

// The empty cell indents the row.
fn review_row(what: Str, review: Review) -> List<Text> {
  ["", what, review.reviewer, "{time.date(review.at)}", review.note]
}

// Lists the judgments in the records that are about the animal of `id`.
pub fn judgments(animal: Herd, id: Id, records: [Record]) -> Text {
  listed = ledger.about(animal, records)
  var rows = List<List<Text>>()
  for entry in listed {
    rows.push(judgment_row(entry.judgment))
    if entry.retracted_by is some(review) { rows.push(review_row("retracted", review)) }
  }

  "{animal.name_of(id)}: {listed.size.with_noun("judgment")}\n{unicode.format_table(rows, [])}"
}

pub fn head_count(herd: Herd) -> Report {
  claim every names: List<Id> {
    if herd.is_roll_call(names) {
      result.text
        == "{names.size.with_noun("giraffe")} in {herd.records.size.with_noun("sighting")}\n"
    }
  }

  giraffes = herd.head_count().with_noun("giraffe")
  Report { text: "{giraffes} in {herd.records.size.with_noun("sighting")}\n" }
}

// Lists the sightings of every animal in the herd.
pub fn histories(herd: Herd) -> Text {
  herd.histories().map(records => history(records)).join("\n")
}

fn history(records: [Record]) -> Text {
  rows = records.map(record => sighting_row(record))
  title = "{records[0].id}: {records.size.with_noun("sighting")}"
  "{title}\n{unicode.format_table(rows, [])}"
}

fn sighting_row(record: Record) -> List<Text> {
  ["", "{record.sighting.date}", record.id, record.sighting.place, record.sighting.note]
}
