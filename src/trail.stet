// The visits that chains are made from, in the order of their depths.
//
// A chain only goes through pages that others include, which are usually few. So the trail needs
// just those, and the pages whose chains were asked for.
import ./pairs { Page, Pair, has_key, key_of, pair, value_of }
import ./scratch { Kept }
import ./segments { Layout }

pub type Trail { piece_size: Size, older: List<Kept> = [], newest: List<u8> = [] }

pub fn Trail.new(piece_size: Size) -> Trail { Trail { piece_size } }

pub fn Trail.add(edit self, visits: [Pair]) {
  @newest.put_le64s(visits, visit => visit)
  if @newest.size / 8 >= @piece_size { @older.push(scratch.keep(@older.size, @newest.take())) }
}

// Returns a shortest chain from each page to the template, in which each page includes the next, or
// none if there isn't one.
pub fn Trail.chains(self, pages: [Page], template: Page) -> List<List<Page>?> {
  claim if succeeds {
    result.size == pages.size and every at, found in result {
      if found is some(chain) { chain.first() == pages[at] and chain.last() == template }
    }
  }

  // A page comes after the one that it was reached through, so one pass backward finds them all.
  var finder = Finder { wanted: Set.of(pages), asked: proof_only(pages) }
  finder.look_through(@newest)
  for piece in reverse @older {
    piece.read(0, piece.size, visits => finder.look_through(visits))
  }

  pages.map(page => finder.chain(page, template))
}

type Finder {
  wanted: Set<Page>,
  vias: Map<Page, Page> = Map(),
  asked: ProofOnly<List<Page>>,
  looked_at: ProofOnly<List<Pair>> = proof_only([]),
}
  claim every page in @asked { @wanted.has(page) }
  claim every page, via in @vias { @looked_at.has(pair(page, via)) }
  claim every visit in @looked_at { not @asked.has(key_of(visit)) or @vias.has(key_of(visit)) }

fn Finder.look_through(edit self, visits: [u8]) {
  claim @asked == old @asked and @looked_at == Layout.pairs.loaded(visits) + old @looked_at

  spec loaded = Layout.pairs.loaded(visits)
  for number in reverse 0..visits.size / 8 {
    invariant @looked_at == loaded[number..] + old @looked_at

    visit = visits.load_le64(8 * number)
    @looked_at = proof_only([visit] + @looked_at)
    if @wanted.has(key_of(visit)) {
      @vias[key_of(visit)] = value_of(visit)
      @wanted.add(value_of(visit))
    }
  }
}

fn Finder.chain(self, page: Page, template: Page) -> List<Page>? {
  claim if @asked.has(page) { (result is not none) == has_key(@looked_at, page) }

  // A chain follows the visits from its page to the template, and stops there.
  claim if result is some(chain) {
    chain.first() == page and chain.last() == template and every at in 1..chain.size {
      @looked_at.has(pair(chain[at - 1], chain[at])) and chain[at - 1] != template
    }
  }

  if not @vias.has(page) { return none }
  var pages: List<Page> = [page], current = page
  while current != template {
    invariant pages.first() == page and pages.last() == current

    current = @vias.get(current) else panic("a page was reached through one that wasn't visited")
    pages.push(current)
  }

  pages
}
