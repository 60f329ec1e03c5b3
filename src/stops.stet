// The runtime stops a task that runs out of memory, wherever it has got to. This keeps track of
// what its caller can then be told.
import serving
import ./refusal { Refusal }

// A note outlasts the connection's task, and takes no memory to set.
const has_begun_change = serving.Note.new(:connection)

// Call it once every earlier reply has been sent.
pub fn begin_request() { has_begun_change.set(0) }

pub fn begin_change() { has_begun_change.set(1) }

// The reply for a connection that's ended for lack of memory.
pub fn refusal() -> Refusal {
  if has_begun_change.get() == 0 { :full } else { :down }
}
