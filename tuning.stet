// Says when a row of rings is long enough to be passed along in another way. It only affects the
// speed. The constants were chosen by timing bench/sessions.stet.

pub const line_bytes = 64

// A row of up to this size is probably in the processor's cache already.
const cached_row_bytes = 1 << 20

// Other cores take time to wake, and leave the records in their caches and not the caller's. So
// they only pay for a row that's much too large to be cached, and a pass that copies a lot.
const shared_row_bytes = 16 << 20
const shared_pass_bytes = 512 << 10

// A core's part has enough rings that holding back one ring's records costs little.
const usual_part_rings = 24
const batch_part_rings = 4

// The first four fields are those sizes in records. They're narrow, since every list holds them.
pub type Tuning {
  pub readonly line: u8,
  pub readonly cached_row: u32,
  shared_row: u32,
  shared_pass: u32,
  is_in_long_batch: Bool = false,
} where 0 < line <= line_bytes

pub inline fn Tuning.new(record_bytes: Size) -> Tuning {
  bytes = max(record_bytes, 1)
  Tuning {
    line: u8(max(line_bytes / bytes, 1)),
    cached_row: u32(cached_row_bytes / bytes),
    shared_row: u32(shared_row_bytes / bytes),
    shared_pass: u32(shared_pass_bytes / bytes),
  }
}

// A batch cuts the list into shorter rows, where separate calls would each pass through one long
// one. To keep up with them, it shares those rows too, if they're long enough together. `displaced`
// is how many records change their positions in the batch.
pub inline fn Tuning.begin_batch(edit self, displaced: Size) {
  @is_in_long_batch = displaced >= @shared_row
}

pub inline fn Tuning.end_batch(edit self) { @is_in_long_batch = false }

// The fewest rings that are worth giving to a core.
pub inline fn Tuning.part_rings(self) -> Size {
  if @is_in_long_batch { batch_part_rings } else { usual_part_rings }
}

// Whether passing `count` records through each ring of a row is worth several cores.
pub inline fn Tuning.is_shared(self, rings: Size, ring_size: Size, count: Size) -> Bool {
  rings >= 2 * @part_rings()
    and (@is_in_long_batch or rings * ring_size >= @shared_row)
    and rings * count >= @shared_pass
}
