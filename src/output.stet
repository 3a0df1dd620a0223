// The file that a command writes. Any core can send it bytes, and a task of its own writes them
// while the work goes on.
import queue
import tasks
import ./jobs { Canceled }

pub locked port Outbox = queue.Queue<List<u8>> { handle }

pub fn outbox() -> queue.Queue<List<u8>> { queue.Queue<List<u8>>.new(2) }

fn handle(take request: queue.Request<List<u8>>) -> queue.Response<List<u8>> {
  Outbox.handle(request)
}

pub fn send(take bytes: List<u8>) {
  if not bytes.is_empty() and not queue.put(handle, bytes) { fail Canceled {} }
}

// Passes `write` all that's sent, and succeeds only if the sender has.
pub fn receive<E>(write: fn([u8]) fails E) {
  loop {
    match queue.pop(handle) {
      :ok(bytes) => write(bytes)
      :done => return
      :not_yet => fail Canceled {}
    }
  }
}

// Runs `produce`, which sends the bytes, beside `consume`, which receives them. If either fails,
// the other is canceled.
pub inline fn connect<T: Owned, E>(
  produce: fn() -> T fails E,
  consume: concurrent fn() fails E,
) -> T {
  (result, _) = tasks.all(() => {
    produced = produce()
    queue.close(handle)
    produced
  }, consume)

  result
}
