// What the page remembers of recent events, to show them for a moment.
import ./rules/game { Event }
import ./rules/motion

const spark_seconds = 0.8
const most_sparks = 120
const most_impacts = 60

// A flash where something happened. `age` runs from 0 to 1.
pub data Spark { event: Event, age: F64 = 0.0 }

pub data Impact { speed: F64, has_stuck: Bool }

pub data Afterglow { sparks: List<Spark> = [], impacts: List<Impact> = [] }

pub fn Afterglow.advance(edit self, seconds: F64, moon_orbit: F64, events: [Event]) {
  for edit spark in @sparks {
    spark.age += seconds / spark_seconds

    // A flash is carried along with the dust around it.
    spark.event.at.angle += motion.gain_on_moon(spark.event.at.distance, moon_orbit) * seconds
  }

  @sparks.retain(spark => spark.age < 1.0)
  for event in events {
    @sparks.push(Spark { event })
    match event.what {
      :merged(speed) => @impacts.push(Impact { speed, has_stuck: true })
      :shattered(speed) => @impacts.push(Impact { speed, has_stuck: false })
      :scattered | :lost => {}
    }
  }

  keep_latest(edit @sparks, most_sparks)
  keep_latest(edit @impacts, most_impacts)
}

fn keep_latest<T>(edit items: List<T>, count: Size) {
  if items.size > count { items.remove_range(0, items.size - count) }
}

test "sparks fade, and the latest impacts stay" {
  at = motion.Motion.circling(1.0, 0.0)
  events = List.filled_by(70, n => Event { what: :merged(F64(n)), at, size: 2 })
  var afterglow = Afterglow {}
  afterglow.advance(0.1, 1.2, events + [Event { what: :lost, at, size: 1 }])
  expect afterglow.sparks.size == 71
  afterglow.advance(0.8, 1.2, [Event { what: :shattered(99.0), at, size: 2 }])
  expect afterglow.sparks.size == 1 and afterglow.impacts.size == 60
  expect afterglow.impacts[0] == Impact { speed: 11.0, has_stuck: true }
  expect afterglow.impacts[59] == Impact { speed: 99.0, has_stuck: false }
}
