// How a search and its list are divided into jobs. None of these changes an answer.
//
// budget.stet sets some of them from --memory. The defaults suit real indexes, and tests make them
// tiny.
pub data SearchSizes {
  // A job's size is the links that it follows, or the visits that it sorts, one for each link.
  least_job: Size where it >= 1 = 1 << 13,  // This is also the visits in a piece of the trail.
  usual_job: Size where it >= 1 = 1 << 18,
  largest_job: Size where 1 <= it <= 1 << 22,
  largest_listing: Size where it >= 1 = 1 << 22,  // Of a job that lists the pages that it finds.

  // Fewer visits than this are sorted by comparing them.
  few_visits: Size where it >= 1 = 1 << 11,

  // For a list with titles: the lines in one job, and the vias whose titles are kept in memory.
  titled_lines: Size where it >= 1 = 1 << 13,
  known_vias: Size = 1 << 16,
}
