import ./pairs { Page, Pair, key_of }
import ./windows { Table }

// A job's part of the frontier: a visit to each page that's first reached at this level.
pub type Frontier = table(Table) | sorted(List<Pair>)

pub fn Frontier.size(self) -> Size {
  match self {
    :table(table) => table.size()
    :sorted(visits) => visits.size
  }
}

pub fn Frontier.first_from(self, page: Page) -> Page? {
  match self {
    :table(table) => table.first_from(page)
    :sorted(visits) => key_of(try visits.get(position_of(visits, page)))
  }
}

// The pages that are asked about mustn't fall. `passed` counts the visits below the last of them.
pub inline fn Frontier.has(self, page: Page, edit passed: Size) -> Bool {
  match self {
    :table(table) => table.has(page)
    :sorted(visits) => {
      while passed < visits.size and key_of(visits[passed]) < page { passed += 1 }
      passed < visits.size and key_of(visits[passed]) == page
    }
  }
}

// What `passed` can start at, if no page that's asked about will be below this one.
pub fn Frontier.passed_before(self, page: Page) -> Size {
  match self {
    :table(_) => 0
    :sorted(visits) => position_of(visits, page)
  }
}

// Takes one of its pages.
pub fn Frontier.visit_to(self, page: Page) -> Pair {
  match self {
    :table(table) => table.visit_to(page)
    :sorted(visits) => visits[position_of(visits, page)]
  }
}

pub inline fn Frontier.each_batch(self, use: fn([Pair])) {
  match self {
    :table(table) => table.each_batch(use)
    :sorted(visits) => use(visits)
  }
}

fn position_of(visits: [Pair], page: Page) -> Size {
  visits.partition_point(visit => key_of(visit) < page)
}
