// What the page remembers of recent events, to show them for a moment.
import ./rules/clock { step_seconds }
import ./rules/game { Event }
import ./rules/motion
import ./rules/recording { Entry }

const spark_seconds = 0.8
const most_sparks = 120
const most_impacts = 60

// A flash where something happened. `age` runs from 0 to 1.
pub data Spark { event: Event, age: F64 = 0.0 }

pub data Impact { speed: F64, has_stuck: Bool }

pub data Afterglow { sparks: List<Spark> = [], impacts: List<Impact> = [] }

pub fn Afterglow.advance(edit self, seconds: F64, moon_orbit: F64, events: [Event]) {
  for edit spark in @sparks {
    spark.age += seconds / spark_seconds

    // A flash is carried along with the dust around it.
    spark.event.at.angle += motion.gain_on_moon(spark.event.at.distance, moon_orbit) * seconds
  }

  @sparks.retain(spark => spark.age < 1.0)
  for event in events {
    @sparks.push(Spark { event })
    match event.what {
      :merged(speed) => @impacts.push(Impact { speed, has_stuck: true })
      :shattered(speed) => @impacts.push(Impact { speed, has_stuck: false })
      :scattered | :lost => {}
    }
  }

  keep_latest(edit @sparks, most_sparks)
  keep_latest(edit @impacts, most_impacts)
}

// What would be remembered after `step` steps of the game that wrote this log.
pub fn Afterglow.recalled(log: [Entry], step: Int, moon_orbit: F64) -> Afterglow {
  var afterglow = Afterglow {}, reached = 0
  for entry in log {
    if entry.step > step { break }
    afterglow.advance(F64(entry.step - reached) * step_seconds, moon_orbit, [entry.event])
    reached = entry.step
  }

  afterglow.advance(F64(step - reached) * step_seconds, moon_orbit, [])
  afterglow
}

fn keep_latest<T>(edit items: List<T>, count: Size) {
  if items.size > count { items.remove_range(0, items.size - count) }
}

test "sparks fade, and the latest impacts stay" {
  at = motion.Motion.circling(1.0, 0.0)
  events = List.filled_by(70, n => Event { what: :merged(F64(n)), at, size: 2 })
  var afterglow = Afterglow {}
  afterglow.advance(0.1, 1.2, events + [Event { what: :lost, at, size: 1 }])
  expect afterglow.sparks.size == 71
  afterglow.advance(0.8, 1.2, [Event { what: :shattered(99.0), at, size: 2 }])
  expect afterglow.sparks.size == 1 and afterglow.impacts.size == 60
  expect afterglow.impacts[0] == Impact { speed: 11.0, has_stuck: true }
  expect afterglow.impacts[59] == Impact { speed: 99.0, has_stuck: false }
}

test "a moment recalls the impacts up to it, and the sparks that hadn't yet faded" {
  at = motion.Motion.circling(1.0, 0.0)
  log = [10, 80, 100, 101].map(step => {
    Entry { step, event: Event { what: :merged(F64(step)), at, size: 2 } }
  })

  afterglow = Afterglow.recalled(log, 100, 1.2)
  expect afterglow.impacts.map(impact => impact.speed) == [10.0, 80.0, 100.0]
  expect afterglow.sparks.map(spark => spark.age) == [0.5, 0.0]
}
