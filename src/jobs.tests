test "each job is added once and in order, with its number" (jobs: List<u8>, backlog: Backlog) {
  results = fold(
    jobs,
    backlog,
    List<(Int, u8)>(),
    (number, take job) => (Int(number), job),
    (edit all, take result) => { all.push(result) },
  )

  expect results == List.filled_by(jobs.size, number => (number, jobs[number]))
}

test "a canceled command begins no job" {
  jobs = List.filled(each(1, 3), 0)
  _ = tasks.within(1s, () => {
    _ = tasks.sleep(2s)
    expect fold(
      jobs,
      4,
      0,
      (_, take job) => job,
      (edit count, take _) => { count += 1 },
    ) fails Canceled {}
  })
}
