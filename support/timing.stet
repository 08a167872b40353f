// Times collections, for the benchmarks and the scripts in test/.
import tenantheap { Report, TenantHeap }

pub fn timed_collect(edit heap: TenantHeap) -> (Report, Duration) {
  start = Clock.monotonic()
  report = heap.collect()
  (report, Clock.monotonic() - start)
}

pub fn collection_time(edit heap: TenantHeap) -> Duration { timed_collect(edit heap).1 }

// The least of several times, so that an interruption doesn't count.
pub fn quickest_of<E>(count: Size, measure: fn() -> Duration fails E) -> Duration {
  var least = measure()
  for _ in 1..count { least = min(least, measure()) }
  least
}

// A column of a benchmark's table.
pub fn in_ms(time: Duration) -> Text { "{time.ms()}".pad_start(8) }
