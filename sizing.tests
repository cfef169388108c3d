test ring_bits {
  4, 0         => 4
  4, 64        => 4
  4, 65        => 5
  5, 16        => 5
  5, 15        => 4
  5, 256       => 5
  5, 257       => 6
  4, 1_000_000 => 12
  12, 0        => 4
  4, 1 << 56   => 30
}
