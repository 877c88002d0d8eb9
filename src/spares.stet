// Buffers that are used again by whichever core needs one next. Each core has its own heap, so if
// they were freed, every core would keep as many as it had ever had at once.

// The latest to come back goes out first, since it's the likeliest to be in a cache.
pub port type Spares { buffers: List<List<u8>> = [] }

pub fn Spares.new() -> Spares { Spares {} }

// Returns a buffer with whatever was left in it, or a new one.
pub fn Spares.borrow(edit self) -> List<u8> { @buffers.pop() else [] }

pub fn Spares.give_back(edit self, take buffer: List<u8>) { @buffers.push(buffer) }
