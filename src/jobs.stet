// Runs a list of jobs on all cores, and adds up their results in order.
import cores
import tasks

// A signal, or a failure in another task, has stopped the command.
pub data Canceled {}

pub fn check_canceled() {
  if tasks.is_canceled() { fail Canceled {} }
}

pub type Backlog = Int where 1 <= it <= 4

// `work` also gets the job's number. At most `backlog` jobs for each core are begun and not yet
// added, which bounds the memory that their results take.
pub inline fn fold<J: Owned, T: Owned, R: Copy + Owned, E: Copy>(
  take jobs: List<J>,
  backlog: Backlog,
  take total: T,
  work: concurrent fn(Size, take J) -> R fails E | Canceled,
  add: concurrent fn(edit T, take R) fails E | Canceled,
) -> T {
  // Waking the cores would take far longer than a level of a deep, narrow search.
  if jobs.size <= 1 {
    check_canceled()
    for job in take jobs { add(edit total, work(0, job)) }
    return total
  }

  jobs.reverse()
  (sum, _) = cores.fold_stream(
    Waiting { reversed: jobs, backlog },
    (edit waiting) => waiting.next(),
    :in_order,
    total,
    (take turn) => match take turn {
      :job(number, job) => some(work(number, job))
      :blank => none
    },
    (edit sum, take result) => if take result is some(done) { add(edit sum, done) },
  )

  sum
}

// The library's backlog is always four, so blanks take up the places that aren't wanted.
type Turn<J> = job(Size, J) | blank

type Waiting<J> { reversed: List<J>, backlog: Backlog, begun: Size = 0, turns: Size = 0 }

fn Waiting.next<J: Owned>(edit self) -> Turn<J>? {
  check_canceled()
  @turns += 1
  if 4 * @begun >= @backlog * @turns { return :blank }
  job = try @reversed.pop()
  @begun += 1
  :job(@begun - 1, job)
}
