// Keeps the search of a damaged recording from taking quadratic time. Looking for the end of one
// damaged packet can cover 64 KB, and noise could ask for that every few bytes.
//
// A search that finds an end pays for itself, since reading goes on from there. So there's a brake
// for each way of searching more than is then skipped: failing, and overshooting the end.
//
// Positions count from the recording's first damage.

must not panic

import ./packet

// How far searches may overshoot in all, besides a byte for each one that's been read.
const spare_overshoot = 16 * packet.max_size

type Overshoot = Int where 0 <= it <= (1 << 56) + spare_overshoot

pub type Brakes {
  failed_at: Size? = none,   // where a search failed, until reading has left that behind
  overshoot: Overshoot = 0,  // how many bytes have been searched past the ends that headers gave
}

pub fn Brakes.new() -> Brakes { Brakes {} }

// After a search fails, there's no other until a sound packet ends beyond all that it covered.
pub fn Brakes.allow_search(self) -> Bool { @failed_at is none }

pub fn Brakes.note_failure(edit self, start: Size) { @failed_at = start }

pub fn Brakes.note_sound_packet(edit self, end: Size) {
  if @failed_at is some(start) and end - start >= packet.max_size { @failed_at = none }
}

// Returns how far past its header's end the search for the packet at `start` may go.
pub fn Brakes.allowance(self, start: Size) -> Int { start + spare_overshoot - @overshoot }

pub fn Brakes.note_overshoot(edit self, start: Size, count: Size) {
  require count <= @allowance(start)

  @overshoot += count
}
