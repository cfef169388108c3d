// Times long editing sessions. Each fills a list, edits and reads it, and cuts it down to nothing.
// The answers go to standard output and the times to the log, so that builds can be compared.
import random
import ringlist { Moved, RingList }

const edits_in_a_session = 200_000
const longest_range = 5000

type Session<T: Plain> {
  list: RingList<T>,
  clipboard: List<T>,  // Each range that's inserted is a part of this.
  rng: random.Rng,
  cursor: Int = 0,  // Where the last edit was.
  checksum: Int = 0,
  moved: Moved = Moved {},
}

fn Session.count(edit self, moved: Moved) {
  @moved.shifted += moved.shifted
  @moved.passed += moved.passed
  @moved.rebuilt += moved.rebuilt
}

// Pushes a thousand records and appends a batch, in turn.
fn Session.fill(edit self, size: Size, make: fn(Int) -> T) {
  while @list.size() < size {
    for _ in 0..min(1000, size - @list.size()) { @count(@list.push(make(@list.size()))) }
    count = min(@rng.below(2000), size - @list.size())
    @count(@list.extend(@clipboard[..count]))
  }
}

// Nine edits in ten are of one record, and nine ranges in ten are of under 100.
fn Session.pick_length(edit self) -> Int {
  match @rng.below(100) {
    0 => 100 + @rng.below(longest_range - 99)
    1..=9 => 2 + @rng.below(98)
    else => 1
  }
}

// Half of the edits are anywhere up to `last`, and half are near the one before.
fn Session.pick_position(edit self, last: Int) -> Int {
  is_near = @rng.below(2) == 0
  @cursor = if is_near {
    (@cursor + @rng.below(65) - 32).clamp(0, last)
  } else {
    @rng.below(last + 1)
  }

  @cursor
}

fn Session.insert(edit self, count: Int) {
  at = @pick_position(@list.size())
  if count == 1 {
    @count(@list.insert(at, @clipboard[at % longest_range]))
  } else {
    @count(@list.insert_all(at, @clipboard[..count]))
  }
}

fn Session.remove(edit self, count: Int, key: fn(T) -> Int) {
  at = @pick_position(@list.size() - count)
  if count == 1 {
    removed = @list.remove(at)
    @checksum +%= key(removed.record)
    @count(removed.moved)
  } else {
    @count(@list.remove_range(at, at + count))
  }
}

fn Session.read_slices(edit self, start: Int, end: Int, key: fn(T) -> Int) {
  var total = 0
  for slice in @list.slices_in(start, end) {
    for record in slice { total +%= key(record) }
  }

  @checksum = (@checksum *% 31) +% total
}

fn Session.edit_and_read(edit self, size: Size, key: fn(T) -> Int) {
  for step in 1..=edits_in_a_session {
    // The list stays within a factor of about two of its full size.
    count = @pick_length()
    is_insertion =
      @list.size() - count < size / 2 or (@list.size() < 2 * size and @rng.below(2) == 0)
    if is_insertion { @insert(count) } else { @remove(count, key) }

    for _ in 0..10 {
      @checksum +%= key(@list.get(@rng.below(@list.size())) else panic("it's in range"))
    }

    if step % 10 == 0 {
      start = @rng.below(@list.size())
      @read_slices(start, min(start + 300, @list.size()), key)
    }

    if step % 20_000 == 0 { @read_slices(0, @list.size(), key) }
  }
}

fn Session.cut_down(edit self, key: fn(T) -> Int) {
  while not @list.is_empty() { @remove(min(@pick_length(), @list.size()), key) }
}

fn run_sessions<T: Plain>(
  size: Size,
  record_bytes: Size,
  repeats: Size,
  make: fn(Int) -> T,
  key: fn(T) -> Int,
) {
  clipboard = List.filled_by(longest_range, i => make(-i))
  var session = Session { list: RingList<T>.new(record_bytes), clipboard, rng: random.new(1) }
  var filling = 0s, editing = 0s, cutting = 0s
  for _ in 0..repeats {
    start = Clock.monotonic()
    session.fill(size, make)
    filled = Clock.monotonic()
    session.edit_and_read(size, key)
    edited = Clock.monotonic()
    session.cut_down(key)
    filling += filled - start
    editing += edited - filled
    cutting += Clock.monotonic() - edited
  }

  Console.print("The checksum was {session.checksum}, and the edits reported {session.moved}.")
  total = filling + editing + cutting
  Log.line("{total.ms()} ms: {filling.ms()} to fill, {editing.ms()} to edit, {cutting.ms()} to cut")
}

fn main() -> u8 {
  match Env.args().filter_map(arg => arg.to_int()) {
    [size, 8, repeats] if size >= 2 and repeats >= 0 =>
      run_sessions(size, 8, repeats, n => n, record => record)
    [size, 64, repeats] if size >= 2 and repeats >= 0 =>
      run_sessions(size, 64, repeats, n => [n; 8], record => record[0])
    else => {
      Log.line("usage: sessions RECORDS 8|64 REPEATS")
      return 2
    }
  }

  0
}
