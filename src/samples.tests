// Records for the tests to share.
import time
import ./herd { Herd }
import ./record { Id, Record, Review, Sighting }

pub fn review() -> Review { Review { reviewer: "Ndapewa", at: Moment.epoch() } }

pub fn january(day: Int) -> time.Date {
  time.Date.of(2027, 1, day) else panic("that day isn't in January")
}

// A current record, whose sighting was on this day of January.
pub fn seen(id: Id, day: Int) -> Record {
  Record { id, sighting: Sighting { date: january(day), place: "Hoanib" } }
}

// There are few records, so that generated judgments often meet. Two pairs share a day, and the
// days aren't in the order of the identifiers.
pub table Sample | id: Id | day: Int {
  a              | "A"    | 3
  b              | "B"    | 1
  c              | "C"    | 3
  d              | "D"    | 2
  e              | "E"    | 1
  f              | "F"    | 9
}

pub fn sample_herd() -> Herd {
  Herd.of(Sample.all.map(sample => seen(sample.id, sample.day)))
}

pub data Step { is_same: Bool, first: Sample, second: Sample }

pub fn Step.spelled(self) -> (Id, Id, Bool) { (@first.id, @second.id, @is_same) }

fn Step.compares(self, first: Sample, second: Sample) -> Bool {
  Set.of([@first.id, @second.id]) == Set.of([first.id, second.id])
}

// A drawn pair seldom has a judgment, so a retraction draws a number that chooses one.
pub type Action = judge(Step) | retract(choice: u8) | redate(Sample, Day)

pub type Day = Int where 1 <= it <= 9

// The spec in its plainest form: all that's kept is the judgments and each sample's day. There are
// no links, and a correction leaves no trace.
pub data Model {
  standing: List<Step> = [],
  retracted: List<Step> = [],
  days: List<Int> = Sample.all.map(sample => sample.day),
}

pub fn Model.day(self, sample: Sample) -> Int { @days[Int(sample)] }

pub fn Model.redate(edit self, sample: Sample, day: Day) { @days[Int(sample)] = day }

// Each sample wears its animal's label.
fn Model.labels(self) -> List<Int> {
  var labels: List<Int> = [0, 1, 2, 3, 4, 5]
  for step in @standing.filter(step => step.is_same) {
    (from, to) = (labels[Int(step.first)], labels[Int(step.second)])
    labels = labels.map(label => if label == from { to } else { label })
  }

  labels
}

pub fn Model.are_same(self, first: Sample, second: Sample) -> Bool {
  labels = @labels()
  labels[Int(first)] == labels[Int(second)]
}

// Tries the step, and refuses it if a declared difference is then within one animal.
pub fn Model.accepts(edit self, step: Step) -> Bool {
  next = Model { ..self, standing: @standing + [step] }
  if next.standing.any(made => not made.is_same and next.are_same(made.first, made.second)) {
    return false
  }

  if step.first != step.second
      and not @standing.any(made => made.compares(step.first, step.second)) {
    self = next
  }

  true
}

pub fn Model.chosen(self, choice: u8) -> Step? {
  if @standing.is_empty() { none } else { @standing[Int(choice) % @standing.size] }
}

pub type Answer = retracted | already_retracted | refused

pub fn Model.retract(edit self, first: Sample, second: Sample) -> Answer {
  if @standing.find_where(step => step.compares(first, second)) is some(at) {
    @retracted.push(@standing.remove(at))
    return :retracted
  }

  if @retracted.any(step => step.compares(first, second)) { :already_retracted } else { :refused }
}

pub fn Model.head_count(self) -> Int { Set.of(@labels()).size }

pub fn Model.name(self, sample: Sample) -> Id {
  animal = Sample.all.filter(other => @are_same(sample, other))
  animal.sorted_by(other => @day(other))[0].id
}

// Where the animal's links should end, which goes by the days that the samples were added with.
pub fn Model.current(self, sample: Sample) -> Id {
  animal = Sample.all.filter(other => @are_same(sample, other))
  animal.sorted_by(other => other.day)[0].id
}
