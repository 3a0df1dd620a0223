import cores
import io
import system { FakeDisk }

with Outbox = outbox()

// Runs `work`, and returns its result and all that it sent. That closes the outbox, so the caller
// has to provide a new one each time.
pub inline fn collect<T: Owned, E>(work: fn() -> T fails E | Canceled) -> (T, List<u8>) {
  tasks.all(
    () => {
      result = work()
      queue.close(handle)
      result
    },
    () => {
      var sent = List<u8>()
      receive(bytes => sent.extend(bytes))
      sent
    },
  )
}

type Broken {}

test "all that's sent from any core is received in order" (count: u8) {
  numbers = List.filled_by(count, i => u8(i))
  sent = connect(
    () => {
      cores.fold(
        numbers,
        :in_order,
        0,
        number => number,
        (edit sent, take number) => {
          send([number])
          sent += 1
        },
      )
    },
    () => {
      var received = List<u8>()
      receive(bytes => received.extend(bytes))
      expect received == numbers
    },
  )

  expect sent == count
}

test "the receiver doesn't succeed if the sender fails" {
  expect connect(
    () => {
      send([1])
      fail Broken {}
    },
    () => {
      receive(_ => {})
      panic("part of the output was taken for all of it")
    },
  ) fails Broken {}
}

test "the sender stops if the receiver fails" {
  expect connect(() => loop { send([1]) }, () => receive(_ => fail Broken {})) fails Broken {}
}

test "a file that's synced at its pauses is saved whole"
    with Fs, Disk, FileInfo, FileControl = FakeDisk.new() {
  piece = List.filled(least_synced_bytes / 2, u8(7))
  expect is_plain_file("out") and not is_plain_file(".")
  connect(
    () => for _ in 0..3 {
      send(piece)
      pause()
    },
    () => save("out"),
  )

  expect is_plain_file("out") and io.read("out") == piece.repeat(3)
}
