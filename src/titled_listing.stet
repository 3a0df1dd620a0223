// Lists a level's pages with their titles.
//
// Such a line can take twenty times the room of a plain one, which is too much for the search's own
// jobs to hold. So they set their visits aside, and smaller jobs list those once the level is done.
import sorted/numbers
import ./jobs
import ./output
import ./pairs { Page, Pair, key_of, value_of }
import ./records { Records }
import ./report
import ./scratch { Kept }
import ./titles { Titles }

// A job's visits, in a part for each smaller job, and its pages that the next level has as vias.
pub type Unlisted { parts: List<Kept>, next_vias: List<Page> }

pub fn Unlisted.new(
  job: Size,
  visits: [Pair],
  take next_vias: List<Page>,
  part_size: Size,
) -> Unlisted {
  parts = visits.chunks(part_size).map(part => {
    var bytes = List<u8>()
    bytes.put_le64s(part, visit => visit)
    scratch.keep(job, bytes)
  })

  Unlisted { parts, next_vias }
}

// Holds a level's visits until the level is done.
pub type Lister {
  most_vias: Size,
  parts: List<Kept> = [],
  vias: List<Page> = [],  // The lowest of this level's.
  next_vias: List<Page> = [],
}

pub fn Lister.new(most_vias: Size) -> Lister { Lister { most_vias } }

// A level's jobs have to be added in order.
pub fn Lister.add(edit self, take unlisted: Unlisted) {
  @next_vias.extend(unlisted.next_vias.first_items(@most_vias - @next_vias.size))
  @parts.append(take unlisted.parts)
}

pub fn Lister.send_level(edit self, depth: Size, titles: Titles) {
  send(@parts.take(), @vias, depth, titles)
  @vias = @next_vias.take()
}

// Sends their lines to the output, in order.
//
// Most jobs need many of the same vias, whose titles are scattered over the index. So the titles of
// `likely_vias`, which have to rise, are read just once.
fn send(take parts: List<Kept>, likely_vias: [Page], depth: Size, titles: Titles) {
  known = Known.new(if parts.size > 1 { likely_vias } else { [] }, titles)
  _ = jobs.fold(
    parts,
    2,
    0,
    (_, take part) => {
      visits = part.into_bytes().load_le64s(visit => visit)
      report.titled_lines(
        visits,
        depth,
        titles.of(visits.map(key_of)),
        known.vias_of(visits, titles),
      )
    },
    (edit _, take lines) => output.send(lines),
  )
}

// Some pages, and the titles of those that have one.
type Known { pages: [Page], titles: Records }

const pages_per_job = 4096

fn Known.new(pages: [Page], titles: Titles) -> Known {
  found = jobs.fold(
    List.filled_by(pages.size.ceil_div(pages_per_job), job => job),
    2,
    Records.new(),
    (_, take job) => titles.of(pages.chunk_up_to(job, pages_per_job)),
    (edit all, take more) => all.add_matching(more, more.keys),
  )

  Known { pages, titles: found }
}

// Returns the titles of the visits' vias.
fn Known.vias_of(self, visits: [Pair], titles: Titles) -> Records {
  var vias = visits.map(value_of), found = Records.new()
  numbers.sort_u32s(edit vias)
  vias.dedup()
  others =
    titles.of(vias.filter(via => @pages.get(@pages.partition_point(page => page < via)) != via))
  for via in vias {
    if (@titles.get(via) else others.get(via)) is some(title) { found.add(via, title) }
  }

  found
}
