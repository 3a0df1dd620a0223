fn titled(title: Str) -> Name { :title(copy title.bytes) }

test parse {
  "1984"                 => Name.number(1984)
  "007"                  => Name.number(7)
  "4294967295"           => Name.number(4_294_967_295)
  "4294967296"           => none
  "18446744073709551617" => none
  ":1984"                => titled("1984")
  "+44"                  => titled("+44")
  "-1"                   => titled("-1")
  "1_000"                => titled("1 000")
  "::Rome"               => titled(":Rome")
  ""                     => titled("")
}

test "unless it's shadowed, only a title of digits or that begins with a dash gets a colon" {
  (title, written) = each(("1984", ":1984"), ("-ism", ":-ism"), ("+44", "+44"), ("1-2", "1-2"))
  expect titled(title).written() == written.bytes
}

test "a shadowed title gets one colon" {
  title = each("Paris", "-ism")
  expect titled(title).written(is_shadowed: true) == ":{title}".bytes
}

test "a short name is short for itself with the prefix, and with spaces for underscores" {
  name = each(
    "Flag",
    "Infobox_city",
    "Module:Flags",
    "template:Flag",
    "Template",
    "\{\{Flag}}",
    "4_0",
    "",
  )
  expect short_for(name) == "Template:{name.replace("_", " ")}".bytes
}

test "digits aren't a short name, and nor is what begins with a colon or the prefix" {
  expect short_for(each("404", "99999999999", ":Flag", ":", "Template:Flag", "Template:")) is none
}
