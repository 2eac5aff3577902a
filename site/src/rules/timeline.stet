// Counts a forecast's rows along its time column, for a chart.
import ./facts { Forecast }
import ./split { Fate, times_of }

// With more distinct times than this, neighboring ones share a bar.
const most_bars = 120

// `position` runs from 0 at the earliest time to 1 at the latest.
pub data Bar { position: F64, train: Int = 0, test: Int = 0, dropped: Int = 0 }

pub fn Bar.total(self) -> Int { @train + @test + @dropped }

pub data Timeline {
  first: Int,
  last: Int,
  last_trained: Int,
  first_tested: Int,
  bars: List<Bar> = [],
}

pub fn Timeline.position(self, time: Int) -> F64 { F64(time - @first) / F64(@last - @first) }

// Returns none unless both sides have rows, which also means that the times span something.
pub fn Timeline.of(fates: [Fate], forecast: Forecast) -> Timeline? {
  times = forecast.times.filter_map(time => time)
  var timeline = Timeline {
    first: try times.min(),
    last: try times.max(),
    last_trained: try times_of(:train, fates, forecast).max(),
    first_tested: try times_of(:test, fates, forecast).min(),
  }

  is_crowded = Set.of(times).size > most_bars
  var bars = Map<Int, Bar>()
  for row, maybe_time in forecast.times {
    time = maybe_time else continue
    exact = timeline.position(time)
    slot = (exact * F64(most_bars)).to_int_clamped(0, most_bars - 1)
    position = if is_crowded { (F64(slot) + 0.5) / F64(most_bars) } else { exact }
    edit bar = bars.get_or_insert(if is_crowded { slot } else { time }, Bar { position })
    match fates[row] {
      :train => bar.train += 1
      :test => bar.test += 1
      :dropped(_) => bar.dropped += 1
    }
  }

  timeline.bars = bars.values()
  timeline.bars.sort_with((a, b) => a.position < b.position)
  timeline
}

// The least distance between two bars.
pub fn Timeline.spacing(self) -> F64 {
  var least = 1.0
  for at in 1..@bars.size {
    least = min(least, @bars[at].position - @bars[at - 1].position)
  }

  least
}

test "each time has a bar, in order, and a row with no time has none" {
  fates: List<Fate> = [:test, :train, :dropped(:in_gap), :train, :dropped(:no_time)]
  found = Timeline.of(fates, Forecast { times: [14, 10, 13, 10, none], gap: 2 })
  expect found?.bars == [
    Bar { position: 0.0, train: 2 },
    Bar { position: 0.75, dropped: 1 },
    Bar { position: 1.0, test: 1 },
  ]
  expect found?.spacing() == 0.25
}

test "many times share their bars, and no row is lost" {
  fates = List.filled_by(1000, row => if row < 800 { Fate.train } else { Fate.test })
  found = Timeline.of(fates, Forecast { times: List.filled_by(1000, row => row), gap: 0 })
  bars = found?.bars else []
  expect bars.size == most_bars
    and bars.sum(bar => bar.train) == 800
    and bars.sum(bar => bar.test) == 200
}
