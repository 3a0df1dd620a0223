part of sections

// The templates are in order across the sections, and `last_keys` has the last of each.
spec fn is_index(sections: [Section], last_keys: [Page]) -> Bool {
  sections.size == last_keys.size and last_keys.is_sorted() and every at, section in sections {
    section.is_sorted() and every number in 0..section.entries.size / 8 {
      may_hold(last_keys, at, section.template_at(number))
    }
  }
}

// What looking at every block of the first `count` sections would choose.
spec fn all_choices(
  sections: [Section],
  count: Int,
  range: Range,
  scan: Scan,
  frontier: Frontier,
) -> [Choice] {
  require count <= sections.size
  decreases count

  if count <= 0 { return [] }
  last = sections[count - 1]
  all_choices(sections, count - 1, range, scan, frontier)
    + last.choices(last.entries.size / 8, range, scan, frontier)
}

// The real merge, with its sections read from memory in place of a file, misses no block of the
// frontier's templates, repeats none, and wants no other.
pub fn merge_in_memory(
  sections: [Section],
  last_keys: [Page],
  range: Range,
  scan: Scan,
  frontier: Frontier,
) -> List<Step> {
  spec is_in_order =
    is_index(sections, last_keys) and frontier.is_valid() and is_within(frontier, range)
  claim if is_in_order {
    as_choices(result) == all_choices(sections, sections.size, range, scan, frontier)
  }

  var steps = List<Step>()
  spec numbers = sections_to_read(last_keys, range, scan, frontier)
  spec var done = 0
  _ = merge(
    last_keys,
    range,
    scan,
    frontier,
    number => copy sections[number],
    more => {
      invariant 0 <= done <= numbers.size
      invariant if is_in_order {
        as_choices(steps) == all_choices(
          sections,
          if done == 0 { 0 } else { numbers[done - 1] + 1 },
          range,
          scan,
          frontier,
        )
      }

      proof if is_in_order {
        sections_skipped(
          sections,
          last_keys,
          if done == 0 { 0 } else { numbers[done - 1] + 1 },
          numbers[done],
          range,
          scan,
          frontier,
        )
      }

      steps.extend(more)
      spec done += 1
    },
  )

  proof if is_in_order {
    sections_skipped(
      sections,
      last_keys,
      if done == 0 { 0 } else { numbers[done - 1] + 1 },
      sections.size,
      range,
      scan,
      frontier,
    )
  }

  steps
}

// Skipping chooses exactly the blocks that a scan wants, in the same order.
pub proof fn scans_agree(sections: [Section], count: Int, range: Range, frontier: Frontier) {
  require count <= sections.size, is_within(frontier, range)
  decreases count
  claim all_choices(sections, count, range, :skip_blocks, frontier)
    == all_choices(sections, count, range, :everything, frontier).filter(choice => choice.is_wanted)

  if count > 0 {
    scans_agree(sections, count - 1, range, frontier)
    scans_agree_in(sections[count - 1], sections[count - 1].entries.size / 8, range, frontier)
  }
}

proof fn scans_agree_in(section: Section, count: Int, range: Range, frontier: Frontier) {
  require count <= section.entries.size / 8, is_within(frontier, range)
  decreases count
  claim section.choices(count, range, :skip_blocks, frontier)
    == section.choices(count, range, :everything, frontier).filter(choice => choice.is_wanted)

  if count > 0 { scans_agree_in(section, count - 1, range, frontier) }
}

proof fn sections_skipped(
  sections: [Section],
  last_keys: [Page],
  from: Int,
  to: Int,
  range: Range,
  scan: Scan,
  frontier: Frontier,
) {
  require is_index(sections, last_keys), 0 <= from <= to <= sections.size
  require every section in from..to {
    every template: Page {
      not (may_hold(last_keys, section, template) and is_read(template, range, scan, frontier))
    }
  }

  decreases to - from
  claim all_choices(sections, to, range, scan, frontier)
    == all_choices(sections, from, range, scan, frontier)

  if from < to {
    sections_skipped(sections, last_keys, from, to - 1, range, scan, frontier)
    nothing_chosen(sections[to - 1], 0, sections[to - 1].entries.size / 8, range, scan, frontier)
  }
}

proof fn nothing_chosen(
  section: Section,
  from: Int,
  to: Int,
  range: Range,
  scan: Scan,
  frontier: Frontier,
) {
  require 0 <= from <= to <= section.entries.size / 8
  require every number in from..to {
    not is_read(section.template_at(number), range, scan, frontier)
  }

  decreases to - from
  claim section.choices(to, range, scan, frontier) == section.choices(from, range, scan, frontier)

  if from < to { nothing_chosen(section, from, to - 1, range, scan, frontier) }
}
