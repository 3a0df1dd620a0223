// ripple index LINKS INDEX
// ripple search INDEX TEMPLATE
//
// The comments on these types and their fields are the text of --help.
import cli
import settings
import ./names { Name, TemplateName }
import ./title_list { Namespace }

// Finds every page that a change to a template affects.
pub data Ripple {
  // sort in this much memory, and beyond it in $TMPDIR
  memory: Memory = Memory { bytes: 256 << 20 },
  command: Command,
}

pub type Command =
  // sort lines of "PAGE TEMPLATE" into an index
  | index(links: cli.FileOrDash, index: cli.File, IndexOptions)
  // count the affected pages by depth
  // TEMPLATE is a number, a title or a short name, such as Flag for Template:Flag
  | search(index: cli.File, template: TemplateName, SearchOptions)

pub data IndexOptions {
  titles: cli.FileOrDash?,  // also store these lines of a page, a namespace and a title
}

pub data SearchOptions {
  chain: List<Name>,           // show how this page, a number or a title, includes the template
  list: cli.File?,             // write every affected page to this file
  namespace: List<Namespace>,  // count and list only the pages in this namespace
  scan_all: Bool,              // read every block at every level, for the same answer
  stats: Bool,                 // say on standard error how many link blocks were read
}

pub Ripple is cli.Cli { memory as "-m --memory SIZE", command as "COMMAND" }
pub IndexOptions is cli.Cli { titles as "--titles FILE" }

pub SearchOptions is cli.Cli {
  chain as "-c --chain PAGE", list as "-l --list FILE", namespace as "--namespace N"
}

pub type Memory { pub readonly bytes: Size where it >= 1024 }

pub Memory is Shown {
  fn text(self) -> Text {
    if @bytes % (1 << 20) == 0 { "{@bytes >> 20}M" } else { "{@bytes}" }
  }
}

pub Memory is FromText {
  misfit = "must be a size of at least 1K, such as 512M or 2G"

  fn read(text: Str) -> Memory? {
    bytes = try Size.of(try settings.SizeBase.binary.parse_size(text))
    if bytes >= 1024 { Memory { bytes } } else { none }
  }
}
