// The only places where a call may panic. Claims name these functions as their exceptions, which
// lets off any panic in them, so proved.stet says how far off each one's limit is.

// Returns the node that follows `count` others. Their number has to fit in a u32 too.
pub fn new_node(count: Size) -> u32 {
  if count >= u32.max_value() { panic("a forest has fewer than 2^32 nodes") }
  u32(count)
}

// Numbers the next key or handle. It overflows after 2^63 of them.
pub fn next_serial(serial: Int) -> Int { serial + 1 }

// A rank only rises when two equal ones meet, so it takes 2^256 nodes, over time, to overflow.
pub fn next_rank(rank: u8) -> u8 { rank + 1 }
