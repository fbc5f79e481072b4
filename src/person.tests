// Each person's two trips, for checking a screen without asking the comparison.
import ./desk { Desk, left, right }
import ./trip { Trip }

// One person's trip in each copy.
pub data Person { yours: Trip, alone: Trip, now: Size }

pub fn people_of(desk: Desk) -> List<Person> {
  experiment = desk.app.experiment
  List.filled_by(experiment.yours.trips.size, index => Person {
    yours: experiment.yours.trips[index],
    alone: experiment.baseline.trips[index],
    now: experiment.now(),
  })
}

// How much later they arrive with the policy. This doesn't ask the comparison.
pub fn Person.delay(self) -> Int {
  ends = [@yours, @alone].map(trip => if trip.place is :arrived { trip.since } else { @now })
  ends[0] - ends[1]
}

// Holds at Depot, skips at Market and turns at Library, until 1h40 or the end of the day.
pub fn desk_with_every_measure(is_finished: Bool) -> Desk {
  var desk = Desk.new()
  desk.press("h{right.repeat(3)}s{right}t{left.repeat(4)}+++")
  if is_finished { desk.finish_day() } else { desk.watch(20) }
  desk
}

pub fn gains(people: [Person]) -> List<Int> {
  people.map(person => -person.delay()).filter(seconds => seconds > 0)
}

pub fn losses(people: [Person]) -> List<Int> {
  people.map(person => person.delay()).filter(seconds => seconds > 0)
}
