// The visits that chains are made from, in the order of their depths.
//
// A chain only goes through pages that others include, which are usually few. So the trail needs
// just those, and the pages whose chains were asked for.
import ./pairs { Page, Pair, key_of, value_of }
import ./scratch { Kept }

pub type Trail { piece_size: Size, older: List<Kept> = [], newest: List<u8> = [] }

pub fn Trail.new(piece_size: Size) -> Trail { Trail { piece_size } }

pub fn Trail.add(edit self, visits: [Pair]) {
  @newest.put_le64s(visits, visit => visit)
  if @newest.size / 8 >= @piece_size { @older.push(scratch.keep(@older.size, @newest.take())) }
}

// Returns a shortest chain from each page to the template, in which each page includes the next, or
// none if there isn't one.
pub fn Trail.chains(self, pages: [Page], template: Page) -> List<List<Page>?> {
  // A page comes after the one that it was reached through, so one pass backward finds them all.
  var finder = Finder { wanted: Set.of(pages) }
  finder.look_through(@newest)
  for piece in reverse @older {
    piece.read(0, piece.size, visits => finder.look_through(visits))
  }

  pages.map(page => finder.chain(page, template))
}

type Finder { wanted: Set<Page>, vias: Map<Page, Page> = Map() }

fn Finder.look_through(edit self, visits: [u8]) {
  for number in reverse 0..visits.size / 8 {
    visit = visits.load_le64(8 * number)
    if @wanted.has(key_of(visit)) {
      @vias[key_of(visit)] = value_of(visit)
      @wanted.add(value_of(visit))
    }
  }
}

fn Finder.chain(self, page: Page, template: Page) -> List<Page>? {
  if not @vias.has(page) { return none }
  var pages: List<Page> = [page], current = page
  while current != template {
    current = @vias.get(current) else panic("a page was reached through one that wasn't visited")
    pages.push(current)
  }

  pages
}
