// Times the plain encoder against the bulk one, on made-up tables of several sizes.
import random
import extra/timing
import ./bulk
import ./deltas
import ./ticks { Tick }

pub type Percent = Int where 0 <= it <= 100

// From a few cues to a season of 250 nights with 4,000 each.
pub const table_sizes = [8, 100, 1_000, 10_000, 100_000, 1_000_000]

// A processor learns the branches of a small table that it sees again and again, which flatters the
// plain encoder. So each size is timed on enough different tables to hold this many cues.
const min_cues_timed = 200_000

const longest_gap = 10_000

type Sample { ticks: List<Tick> }
  claim @ticks.is_sorted()

// A table in which about `long_gaps` percent of the deltas need the escape.
fn Sample.new(size: Size, long_gaps: Percent, edit rng: random.Rng) -> Sample {
  var ticks = List<Tick>(), tick: Tick = 0
  for _ in 0..size {
    invariant ticks.is_sorted() and (ticks.last() else 0) == tick

    is_long = rng.below(100) < long_gaps
    tick += if is_long {
      deltas.escape + rng.below(longest_gap - deltas.escape)
    } else {
      rng.below(deltas.escape)
    }

    ticks.push(tick)
  }

  Sample { ticks }
}

pub data Measurement { size: Size, mean_bytes: F64, plain: timing.Case, bulk: timing.Case }

pub fn measure(size: Size, long_gaps: Percent) -> Measurement {
  require size > 0

  var rng = random.new(1)
  samples =
    List.filled_by(min_cues_timed.ceil_div(size), _ => Sample.new(size, long_gaps, edit rng))
  inputs = timing.inputs(samples)
  report = timing.run(timing.Options { time_per_case: 250ms, rounds: 50 }, (edit bench) => {
    bench.time("plain", inputs, sample => deltas.encode(sample.ticks))
    bench.time("bulk", inputs, sample => bulk.encode(sample.ticks))
  })

  [plain_case, bulk_case] = report.cases else panic("two cases were timed")
  total_bytes = samples.sum(sample => deltas.encode(sample.ticks).size)
  Measurement {
    size,
    mean_bytes: F64(total_bytes) / F64(samples.size),
    plain: plain_case,
    bulk: bulk_case,
  }
}

pub fn heading() -> Text {
  row(["cues", "bytes/cue", "plain ns/cue", "bulk ns/cue"], "bulk against plain")
}

pub fn Measurement.row(self) -> Text {
  per_cue =
    [@mean_bytes, @plain.median(), @bulk.median()].map(total => (total / F64(@size)).to_fixed(2))
  row([@size.with_commas()] + per_cue, "{@bulk.compare(@plain)}")
}

fn row(figures: [Text], verdict: Str) -> Text {
  "{figures.map(figure => figure.pad_start(12)).join("  ")}  {verdict}"
}
