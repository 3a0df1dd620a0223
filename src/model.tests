// The spec, in the slow and obvious way. It shares no code with the program.

pub data Link { page: u32, template: u32 }
pub data Affected { page: u32, depth: Int, via: u32 }

// Returns the pages that include the template, by depth and then by number.
pub fn affected(links: [Link], template: u32) -> List<Affected> {
  // Shorten distances until no link can shorten any.
  var distances = Map.of_pairs([(template, 0)]), has_changed = true
  while has_changed {
    has_changed = false
    for link in links {
      nearer = distances.get(link.template) else continue
      if distances.get(link.page) is some(known) and known <= nearer + 1 { continue }
      distances[link.page] = nearer + 1
      has_changed = true
    }
  }

  var pages = List<Affected>()
  for page, depth in distances {
    if page == template { continue }
    ways = links.filter(link => link.page == page and distances.get(link.template) == depth - 1)
    via = ways.map(link => link.template).min() else panic("a page was reached by some link")
    pages.push(Affected { page, depth, via })
  }

  pages.sorted_by(each_page => (each_page.depth, each_page.page))
}

pub data Titled { page: u32, namespace: u16, title: Text }

// The lines that `--titles` takes for them.
pub fn titles_text(entries: [Titled]) -> Text {
  entries.map(entry => "{entry.page}\t{entry.namespace}\t{entry.title}\n").join("")
}

pub fn title_of(page: u32, entries: [Titled]) -> Text? {
  entries.first_where(entry => entry.page == page)?.title
}

// Returns the page that TEMPLATE names, or none if it's refused.
pub fn template_named(argument: Str, entries: [Titled]) -> u32? {
  if argument.to_u64() is some(number) { return u32.of(number) }
  name = argument.replace("_", " ")
  if name.strip_prefix(":") is some(title) { return page_titled(title, entries) }
  if name.starts_with("Template:") { return page_titled(name, entries) }
  page_titled("Template:{name}", entries) else page_titled(name, entries)
}

fn page_titled(title: Str, entries: [Titled]) -> u32? {
  entries.first_where(entry => entry.title.replace("_", " ") == title)?.page
}

// A page's title has a colon if, as TEMPLATE, it would be an option or wouldn't find that page.
fn name_in_chain(page: u32, entries: [Titled]) -> Text {
  title = title_of(page, entries) else return "{page}"
  is_digits = title.bytes.all(byte => byte.is_digit())
  is_plain = not is_digits and not title.starts_with("-") and template_named(title, entries) == page
  if is_plain { title } else { ":{title}" }
}

// What a search prints for a page's chain, or its having none.
pub fn chain_line(page: u32, chain: List<u32>?, entries: [Titled]) -> Text {
  pages = chain else return "{name_in_chain(page, entries)} isn't affected\n"
  names = pages.map(own => name_in_chain(own, entries)).join(" -> ")
  if pages.size == 1 { "{names} is the template\n" } else { "{names}\n" }
}

pub fn in_namespaces(pages: [Affected], entries: [Titled], namespaces: [u16]) -> List<Affected> {
  pages.filter(
    listed => entries.any(own => own.page == listed.page and namespaces.has(own.namespace))
  )
}

// The lines of a list from an index with titles.
pub fn titled_list(pages: [Affected], entries: [Titled]) -> Text {
  var text = ""
  for listed in pages {
    (title, via_title) = (title_of(listed.page, entries), title_of(listed.via, entries))
    text.add("{listed.page}\t{listed.depth}\t{listed.via}\t{title else ""}\t{via_title else ""}\n")
  }

  text
}

// Whether `index` may replace a file that holds this.
pub fn index_may_replace(contents: Str) -> Bool {
  contents == "" or [1, 2, 3, 4].any(format => contents.ends_with("ripple/{format}"))
}

// Whether `--list` may.
pub fn list_may_replace(contents: Str) -> Bool {
  (first_line, some(_)) = contents.cut('\n') else return contents == ""
  first_line == "page\tdepth\tvia" or first_line == "page\tdepth\tvia\ttitle\tvia_title"
}

// What a search prints on standard error.
pub fn warning(links: [Link], entries: [Titled], template: u32) -> Text {
  if links.any(link => link.template == template and link.page != template) { return "" }
  which = match title_of(template, entries) {
    some(title) => "is titled {title.replace("_", " ")}"
    none => "has no title"
  }

  "ripple: no other page includes page {template}, which {which}\n"
}
