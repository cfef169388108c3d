// Times a RingList against a plain List. The argument is the number of records.
import random
import ringlist { RingList }

// Returns the mean time of a step in nanoseconds, running batches of them for a fifth of a second.
fn time_steps(batch: Size, step: fn()) -> F64 {
  start = Clock.monotonic()
  var steps = 0
  while Clock.monotonic() - start < 200ms {
    for _ in 0..batch { step() }
    steps += batch
  }

  (Clock.monotonic() - start).float_seconds() * 1e9 / F64(steps)
}

fn print_row(name: Str, rings: F64, plain: F64) {
  Console.print(
    "{name.pad_end(28)}{rings.to_fixed(1).pad_start(14)}{plain.to_fixed(1).pad_start(14)}"
  )
}

fn checksum<T: Plain>(records: [T], key: fn(T) -> Int) -> Int {
  var total = 0
  for record in records { total +%= key(record) }
  total
}

fn compare<T: Plain>(size: Size, record_bytes: Size, make: fn(Int) -> T, key: fn(T) -> Int) {
  var list = RingList<T>.new(record_bytes), plain = List<T>(), rng = random.new(1), total = 0
  record = make(0)
  Console.print("{size.with_commas()} records of {record_bytes} bytes, in ns: rings, then plain")

  print_row(
    "push, with rebuilds",
    time_steps(1, () => {
      list = RingList.new(record_bytes)
      for n in 0..size { list.push(make(n)) }
    }) / F64(size),
    time_steps(1, () => {
      plain = []
      for n in 0..size { plain.push(make(n)) }
    }) / F64(size),
  )

  print_row(
    "insert and remove 1",
    time_steps(100, () => {
      list.insert(rng.below(size), record)
      list.remove(rng.below(size))
    }),
    time_steps(1, () => {
      plain.insert(rng.below(size), record)
      plain.remove(rng.below(size))
    }),
  )

  for count in [4, 100, list.ring_size() / 2, list.ring_size() - 1, list.ring_size()] {
    records = List.filled(count, record)
    print_row(
      "insert and remove {count}",
      time_steps(10, () => {
        list.insert_all(rng.below(size), records)
        start = rng.below(size)
        list.remove_range(start, start + count)
      }),
      time_steps(1, () => {
        at = rng.below(size)
        plain.replace_range(at, at, records)
        start = rng.below(size)
        plain.remove_range(start, start + count)
      }),
    )
  }

  positions = List.filled_by(100_000, _ => rng.below(size))
  print_row(
    "read at random",
    time_steps(1, () => {
      for at in positions { total +%= key(list.get(at) else panic("it's in range")) }
    }) / F64(positions.size),
    time_steps(1, () => {
      for at in positions { total +%= key(plain[at]) }
    }) / F64(positions.size),
  )

  // Each pass has its own salt, so that the compiler can't reuse the last one's answer.
  print_row(
    "read in order",
    time_steps(1, () => {
      salt = rng.below(size)
      for slice in list.slices() { total +%= checksum(slice, item => key(item) ^ salt) }
    }) / F64(size),
    time_steps(1, () => {
      salt = rng.below(size)
      total +%= checksum(plain, item => key(item) ^ salt)
    }) / F64(size),
  )

  // Printing the total keeps the reads from being optimized away.
  Console.print("The rings held {list.ring_size()} records, and the checksum was {total}.\n")
}

fn main() -> u8 {
  if Env.args() is [arg] and arg.to_int() is some(size) and size > 0 {
    compare(size, 8, n => n, record => record)
    compare(size, 64, n => [n; 8], record => record[0])
    return 0
  }

  Log.line("usage: bench RECORDS")
  2
}
