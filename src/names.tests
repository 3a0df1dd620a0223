fn titled(title: Str) -> Name { :title(copy title.bytes) }

test parse {
  "1984"                 => Name.number(1984)
  "007"                  => Name.number(7)
  "4294967295"           => Name.number(4_294_967_295)
  "4294967296"           => none
  "18446744073709551617" => none
  ":1984"                => titled("1984")
  "+44"                  => titled("+44")
  "-1"                   => titled("-1")
  "1_000"                => titled("1 000")
  "::Rome"               => titled(":Rome")
  ""                     => titled("")
}

test "only a title that's all digits or begins with a dash is written with a colon" {
  (title, written) = each(("1984", ":1984"), ("-ism", ":-ism"), ("+44", "+44"), ("1-2", "1-2"))
  expect titled(title).written() == written.bytes
}
