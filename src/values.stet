// The values that clients send. Each one's range is part of its type, so it's checked once, where
// it's read from a request or from the disk.

pub const max_name_size = 200
pub const max_payload_size = 16 << 10
const max_delay_ms = 3_650 * 24 * 60 * 60 * 1_000  // about ten years

// The name of a process, a queue, a signal, a task or a timer.
pub type Name = Text where 1 <= it.size <= max_name_size

// An input or a result. The server stores it, and never looks inside.
pub type Payload = Text where it.size <= max_payload_size

// An event's position in its process's history, counting from 1.
pub type EventId = Int where it >= 1

pub type DelayMs = Int where 0 <= it <= max_delay_ms

// How long a worker has to answer.
pub type TimeoutMs = Int where 1 <= it <= max_delay_ms

pub type MaxAttempts = Int where it >= 1

// How long a poll may wait for work.
pub type WaitMs = Int where 0 <= it <= 60_000
