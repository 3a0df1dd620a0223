// Runs a list of jobs on all cores, and adds up their results in order.
import cores
import tasks

// A signal, or a failure in another task, has stopped the command.
pub data Canceled {}

pub fn check_canceled() {
  if tasks.is_canceled() { fail Canceled {} }
}

// `work` also gets the job's number. At most four jobs for each core are begun and not yet added.
pub inline fn fold<J: Owned, T: Owned, R: Copy + Owned, E: Copy>(
  take jobs: List<J>,
  take total: T,
  work: concurrent fn(Size, take J) -> R fails E | Canceled,
  add: concurrent fn(edit T, take R) fails E | Canceled,
) -> T {
  // Waking the cores would take far longer than a level of a deep, narrow search.
  if jobs.size <= 1 {
    check_canceled()
    for job in take jobs { add(edit total, work(0, job)) }
    return total
  }

  jobs.reverse()
  (sum, _) = cores.fold_stream(
    Waiting { reversed: jobs },
    (edit waiting) => waiting.next(),
    :in_order,
    total,
    (take numbered) => work(numbered.0, take numbered.1),
    add,
  )

  sum
}

type Waiting<J> { reversed: List<J>, begun: Size = 0 }

fn Waiting.next<J: Owned>(edit self) -> (Size, J)? {
  check_canceled()
  job = try @reversed.pop()
  @begun += 1
  (@begun - 1, job)
}
