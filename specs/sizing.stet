// Which ring sizes a list may have.
part of sizing

// Whether a ring size is from 2 to 8 times the square root of the list's size. Rings of up to 16
// also suit any shorter list.
pub spec fn suits(ring_size: Int, size: Int) -> Bool {
  4 * size <= ring_size * ring_size and (ring_size * ring_size <= 64 * size or ring_size <= 16)
}
