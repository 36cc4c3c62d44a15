// The words that a command prints.
import printf
import ./herd { Herd }
import ./record { Id }
import ./registry { Addition }

pub data Report { text: Text, is_refusal: Bool = false }

fn refusal(text: Str) -> Report { Report { text: "Refused: {text}", is_refusal: true } }

pub fn addition(id: Id, outcome: Addition) -> Report {
  match outcome {
    :added => Report { text: "Added {id}.\n" }
    :already_added => Report { text: "{id} was already added.\n" }
    :taken(other) => {
      place = printf.replace_control_chars(other.place)
      refusal("{id} already names another sighting, on {other.date} at {place}.\n")
    }
  }
}

pub fn head_count(herd: Herd) -> Report {
  giraffes = herd.head_count().with_noun("giraffe")
  Report { text: "{giraffes} in {herd.records.size.with_noun("sighting")}\n" }
}
