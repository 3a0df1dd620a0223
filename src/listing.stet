// Lists a level's pages with their titles.
//
// Such a line can take twenty times the room of a plain one, which is too much for the search's own
// jobs to hold. So they set their visits aside, and smaller jobs list those once the level is done.
import sorted/numbers
import ./jobs
import ./output
import ./pairs { Pair, key_of, value_of }
import ./report
import ./scratch { Kept }
import ./titles { Titles }

// Returns a part for each job that will list them.
pub fn set_aside(job: Size, visits: [Pair], part_size: Size) -> List<Kept> {
  visits.chunks(part_size).map(part => {
    var bytes = List<u8>()
    bytes.put_le64s(part, visit => visit)
    scratch.keep(job, bytes)
  })
}

// Sends their lines to the output, in order.
pub fn send(take parts: List<Kept>, depth: Size, titles: Titles) {
  _ = jobs.fold(
    parts,
    2,
    0,
    (_, take part) => lines_of(part.into_bytes().load_le64s(visit => visit), depth, titles),
    (edit _, take lines) => output.send(lines),
  )
}

fn lines_of(visits: [Pair], depth: Size, titles: Titles) -> List<u8> {
  var vias = visits.map(value_of)
  numbers.sort_u32s(edit vias)
  vias.dedup()
  report.titled_lines(visits, depth, titles.of(visits.map(key_of)), titles.of(vias))
}
