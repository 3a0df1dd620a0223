// How a page is named, on the command line and in a chain.
import system
import ./pairs { Page }
import ./title_list { is_number, is_title, with_spaces }

pub type Name = number(Page) | title(List<u8>)

// Returns none for a number that's too large to be a page's.
pub fn parse(argument: [u8]) -> Name? {
  if is_number(argument) {
    return :number(u32(try argument.parse_digits_max(10, u32.max_value())))
  }

  :title(with_spaces(argument.strip_prefix(":") else argument))
}

const template_prefix = "Template:"

// Returns the title that this is short for, or none if it isn't a short name.
pub fn short_for(name: [u8]) -> List<u8>? {
  spec is_digits = name.size > 0 and every byte in name { '0' <= byte <= '9' }
  claim (result is none) == (is_digits or name.starts_with(":") or name.starts_with("Template:"))
  claim if result is some(title) {
    title.starts_with("Template:")
      and title[9..] == name.map(byte => if byte == '_' { ' ' } else { byte })
  }

  if is_number(name) or name.starts_with(":") or name.starts_with(template_prefix) { return none }
  concat([template_prefix, with_spaces(name)])
}

// A title gets a colon if it would otherwise be taken for a number, an option or another page. It's
// shadowed if the index has the title that it's short for.
pub fn Name.written(self, is_shadowed: Bool = false) -> List<u8> {
  match self {
    :number(page) => "{page}".into_bytes()
    :title(title) => if is_shadowed or is_number(title) or title.starts_with("-") {
      concat([":", title])
    } else {
      title
    }
  }
}

// A name in a chain, given back to a search, is the same name and doesn't look like an option.
pub proof fn reads_back(name: Name, is_shadowed: Bool) {
  require if name is :title(title) { is_title(title) }
  claim parse(name.written(is_shadowed)) == name
  claim not name.written(is_shadowed).starts_with("-")
}

pub Name is Shown {
  fn text(self) -> Text { system.decode_file_name(@written()) }
}

const misfit_name = "must be a title, or a number from 0 to 4294967295"

pub Name is FromText {
  misfit = misfit_name

  // An argument comes with some characters escaped, which a title can have.
  fn read(text: Str) -> Name? { parse(system.raw_name_bytes(text)) }
}

// TEMPLATE means the page titled `short_for` if there is one, and otherwise `name`.
pub data TemplateName { short_for: List<u8>?, name: Name }

pub fn parse_template(argument: [u8]) -> TemplateName? {
  claim result?.name == parse(argument)
  claim if result is some(template) { template.short_for == short_for(argument) }

  TemplateName { short_for: short_for(argument), name: try parse(argument) }
}

pub TemplateName is Shown {
  fn text(self) -> Text { system.decode_file_name(@name.written(@short_for is none)) }
}

pub TemplateName is FromText {
  misfit = misfit_name

  fn read(text: Str) -> TemplateName? { parse_template(system.raw_name_bytes(text)) }
}
