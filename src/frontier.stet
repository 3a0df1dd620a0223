import ./pairs { Page, Pair, has_key, key_of, keys_rise, rises }
import ./report
import ./windows { Table, batch_count }

// A job's part of the frontier: a visit to each page that's first reached at this level.
pub type Frontier = table(Table) | sorted(List<Pair>)

pub spec fn Frontier.is_valid(self) -> Bool {
  match self {
    :table(_) => true
    :sorted(visits) => keys_rise(visits)
  }
}

pub spec fn Frontier.holds(self, page: Page) -> Bool {
  match self {
    :table(table) => table.holds(page)
    :sorted(visits) => has_key(visits, page)
  }
}

// Each of its pages once, in order.
pub spec fn Frontier.pages(self) -> [Page] {
  claim if @is_valid() { rises(result) }
  claim every page: Page { result.has(page) == @holds(page) }

  match self {
    :table(table) => table.pages()
    :sorted(visits) => visits.map(visit => key_of(visit))
  }
}

// The visit to each of its pages, in order. A table has to keep vias.
pub spec fn Frontier.visits(self) -> [Pair] {
  claim result.size == @pages().size and every at, visit in result { key_of(visit) == @pages()[at] }

  match self {
    :table(table) => table.visits()
    :sorted(visits) => visits
  }
}

pub fn Frontier.size(self) -> Size {
  claim result == @pages().size

  match self {
    :table(table) => table.size()
    :sorted(visits) => visits.size
  }
}

// Returns its lowest page that isn't below `page`.
pub fn Frontier.first_from(self, page: Page) -> Page? {
  claim if @is_valid() and result is some(first) { first >= page and @holds(first) }
  claim if @is_valid() {
    every other: Page {
      if other >= page and @holds(other) { result is some(first) and first <= other }
    }
  }

  match self {
    :table(table) => table.first_from(page)
    :sorted(visits) => key_of(try visits.get(position_of(visits, page)))
  }
}

// The visits that have been passed are all below the page, so it can still be asked about.
pub spec fn Frontier.can_ask(self, passed: Int, page: Page) -> Bool {
  match self {
    :table(_) => true
    :sorted(visits) => passed <= visits.size and every i in 0..passed { key_of(visits[i]) < page }
  }
}

// The pages that are asked about mustn't fall. `passed` counts the visits below the last of them.
pub inline fn Frontier.has(self, page: Page, edit passed: Size) -> Bool {
  claim if @is_valid() and @can_ask(old passed, page) {
    result == @holds(page) and @can_ask(passed, page)
  }

  match self {
    :table(table) => table.has(page)
    :sorted(visits) => {
      while passed < visits.size and key_of(visits[passed]) < page { passed += 1 }
      passed < visits.size and key_of(visits[passed]) == page
    }
  }
}

// What `passed` can start at, if no page that's asked about will be below this one.
pub fn Frontier.passed_before(self, page: Page) -> Size {
  claim if @is_valid() { @can_ask(result, page) }

  match self {
    :table(_) => 0
    :sorted(visits) => position_of(visits, page)
  }
}

// Takes one of its pages.
pub fn Frontier.visit_to(self, page: Page) -> Pair {
  claim if @is_valid() and @holds(page) { key_of(result) == page and @visits().has(result) }

  match self {
    :table(table) => table.visit_to(page)
    :sorted(visits) => visits[position_of(visits, page)]
  }
}

pub fn Frontier.page_list(self) -> List<Page> {
  claim result == @pages()

  match self {
    :table(table) => table.page_list()
    :sorted(visits) => visits.map(visit => key_of(visit))
  }
}

// Returns a line for each of its pages, in order. A table has to keep vias.
pub fn Frontier.lines(self, depth: Size) -> List<u8> {
  claim result == report.listing(@visits(), depth)

  var lines = List<u8>()
  lines.reserve_exact(@size() * report.max_line_bytes + 128)
  match self {
    :table(table) => for number in 0..batch_count {
      invariant lines == report.listing(table.visits_before(number), depth)

      report.list_pages(table.batch(number), depth, edit lines)
    }
    :sorted(visits) => report.list_pages(visits, depth, edit lines)
  }

  lines
}

fn position_of(visits: [Pair], page: Page) -> Size {
  claim result <= visits.size
  claim if keys_rise(visits) {
    every i in 0..visits.size { (i < result) == (key_of(visits[i]) < page) }
  }

  visits.partition_point(visit => key_of(visit) < page)
}
