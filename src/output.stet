// The file that a command writes. Any core can send it bytes, and a task of its own writes them
// while the work goes on.
import file_changes
import file_details
import queue
import tasks
import ./jobs { Canceled }

pub locked port Outbox = queue.Queue<List<u8>> { handle }

pub fn outbox() -> queue.Queue<List<u8>> { queue.Queue<List<u8>>.new(4) }

fn handle(take request: queue.Request<List<u8>>) -> queue.Response<List<u8>> {
  Outbox.handle(request)
}

pub fn send(take bytes: List<u8>) {
  if not bytes.is_empty() { put(bytes) }
}

// Says that nothing will be sent for a while, which is a good time to wait for the disk.
pub fn pause() { put([]) }

fn put(take bytes: List<u8>) {
  if not queue.put(handle, bytes) { fail Canceled {} }
}

// Less than this isn't worth a sync of its own.
const least_synced_bytes = 2 << 20

// Whether the path is, or will be, an ordinary file. Any trouble is left for the save to report.
pub fn is_plain_file(path: Path) -> Bool {
  found = file_details.metadata(path, false) catch _ { return false }
  if found is some(details) { details.kind is :file } else { true }
}

// Saves all that's sent in a plain file, all or nothing. Syncing it at each pause, while the work
// goes on, leaves little for the last sync to wait for.
pub fn save(path: Path) {
  file_changes.save_by_writer(path, (edit file) => {
    var synced: Size = 0
    receive(bytes => {
      file.add(bytes)
      if bytes.is_empty() and file.position() - synced >= least_synced_bytes {
        file.sync()
        synced = file.position()
      }
    })
  })
}

// Passes `write` all that's sent, and succeeds only if the sender has.
pub fn receive<E>(write: fn([u8]) fails E) {
  loop {
    match queue.pop(handle) {
      :ok(bytes) => write(bytes)
      :done => return
      :not_yet => fail Canceled {}
    }
  }
}

// Runs `produce`, which sends the bytes, beside `consume`, which receives them. If either fails,
// the other is canceled.
pub inline fn connect<T: Owned, E>(
  produce: fn() -> T fails E,
  consume: concurrent fn() fails E,
) -> T {
  (result, _) = tasks.all(() => {
    produced = produce()
    queue.close(handle)
    produced
  }, consume)

  result
}
