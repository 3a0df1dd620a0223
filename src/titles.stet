// An index keeps its titles in three trees (trees.stet):
//
//   titles       each page's title, by its number
//   namespaces   each page's namespace, in 2 bytes, so that a count needn't read the titles
//   hashes       each page's number, in 4 bytes, by the hash of its title
import io
import xxh
import ./index { Index, Roots }
import ./names
import ./pairs { Page, rises }
import ./records { Records }
import ./title_list { Namespace }
import ./trees { Tree }

// Different titles can share a hash.
pub fn hash_of(title: [u8]) -> u32 { u32.wrap(xxh.xxh64(title)) }

pub type Titles { titles: Tree, namespaces: Tree, hashes: Tree }

pub fn Titles.new(index: Index, file: io.File, roots: Roots) -> Titles {
  Titles {
    titles: Tree.new(index, file, roots.titles),
    namespaces: Tree.new(index, file, roots.namespaces),
    hashes: Tree.new(index, file, roots.hashes),
  }
}

// Returns the titles of those pages that have one, by page. The pages have to be in order.
pub fn Titles.of(self, pages: [Page]) -> Records { @titles.select(pages) }

// Returns those of the pages that are in one of the namespaces. They have to be in order.
pub fn Titles.in_namespaces(self, pages: [Page], wanted: Set<Namespace>) -> List<Page> {
  members(@namespaces.select(pages), wanted)
}

fn members(namespaces: Records, wanted: Set<Namespace>) -> List<Page> {
  claim every page: Page {
    result.has(page) == any at in 0..namespaces.size() {
      namespaces.keys[at] == page and wanted.has(namespaces.value(at).load_le16(0))
    }
  }

  claim if rises(namespaces.keys) { rises(result) }

  var pages = List<Page>()
  for at, page in namespaces.keys {
    if wanted.has(namespaces.value(at).load_le16(0)) { pages.push(page) }
  }

  pages
}

pub fn Titles.page_titled(self, title: [u8]) -> Page? {
  candidates = @hashes.select([hash_of(title)])
  for at in 0..candidates.size() {
    page = candidates.value(at).load_le32(0)
    if @of([page]).get(page) == title { return page }
  }

  none
}

// What a chain needs to name its pages.
pub data Labels {
  titles: Records = Records.new(),  // By page, for those that have one.
  shadowed: Set<Page> = Set(),      // The pages whose titles are also the short names of others.
}

// The pages have to be in order.
pub fn Titles.labels(self, pages: [Page]) -> Labels {
  titles = @of(pages)
  shadowed = @shadowed(titles)
  Labels { titles, shadowed }
}

// Takes some titles by page, and returns the pages whose titles are short for one in the index.
fn Titles.shadowed(self, shown: Records) -> Set<Page> {
  // One pass over the hashes rules out nearly all, so a long chain doesn't need a lookup for each.
  var hashes = List<u32>(), pages = Set<Page>()
  for at in 0..shown.size() {
    if names.short_for(shown.value(at)) is some(title) { hashes.push(hash_of(title)) }
  }

  candidates = @hashes.select(hashes.sorted())
  for at, page in shown.keys {
    title = names.short_for(shown.value(at)) else continue
    if candidates.get(hash_of(title)) is none { continue }
    if @page_titled(title) is not none { pages.add(page) }
  }

  pages
}

// Reads and checks them all.
pub fn Titles.check(self) {
  @titles.check()
  @namespaces.check()
  @hashes.check()
}
