test "an edit shares a row of 16 MB or more among cores, if it passes on 512 KB" {
  tuning = Tuning.new(record_bytes: 8)
  expect tuning.is_shared(rings: 512, ring_size: 4096, count: 128)
  expect not tuning.is_shared(rings: 511, ring_size: 4096, count: 2048)
  expect not tuning.is_shared(rings: 512, ring_size: 4096, count: 127)
}

test "a batch that displaces 16 MB or more shares its short rows too, until it ends" {
  var tuning = Tuning.new(record_bytes: 8)
  tuning.begin_batch(displaced: (2 << 20) - 1)
  expect not tuning.is_shared(rings: 8, ring_size: 16_384, count: 8192)

  tuning.begin_batch(displaced: 2 << 20)
  expect tuning.is_shared(rings: 8, ring_size: 16_384, count: 8192)
  expect not tuning.is_shared(rings: 7, ring_size: 16_384, count: 16_000)
  expect not tuning.is_shared(rings: 8, ring_size: 16_384, count: 8191)

  tuning.end_batch()
  expect tuning == Tuning.new(record_bytes: 8)
}
