// Does the work `count` times, and prints what it took on average.
pub fn time(label: Str, count: Int, work: fn(Int)) {
  start = Clock.monotonic()
  for i in 0..count { work(i) }
  Console.print("{label}: {(Clock.monotonic() - start).micros() * 1000 / count} ns each")
}
