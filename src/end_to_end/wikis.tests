// The wikis that the tests of the whole program share.

// What `index` is given, and what it then says that it has indexed.
pub data Wiki { links: Text, titles: Text = "", indexed: Text }

// Pages 2 and 3 include template 1, and 4 includes them both. 1 includes 4 in turn.
pub const small = Wiki { links: "4 3\n2 1\n3 1\n4 2\n1 4\n5 4\n2 1\n9 8\n", indexed: "7 links" }
pub const small_counts = "depth\tpages\n1\t2\n2\t1\n3\t1\ntotal\t4\n"

// Some of its titles look like numbers or options, and some of its pages have none.
pub const town = Wiki {
  links: "20 10\n21 10\n40 10\n30 21\n30 20\n100 20\n102 40\n104 20\n101 30\n1984 30\n10 30\n103 99\n",
  titles: """
    # page, namespace, title
    1984\t0\tParis
    10\t10\tTemplate:Infobox\r
    20\t10\tTemplate:Town_box
    21\t10\tTemplate:City box

    30\t10\tTemplate:Capital
    100\t0\tZürich
    101\t0\t1984
    102\t2\tUser:Sandbox/C#_notes
    103\t0\t-ism
    500\t0\t+44
    20\t10\tTemplate:Town box

    """,
  indexed: "12 links and 10 titles",
}

pub const town_counts = "depth\tpages\n1\t3\n2\t4\n3\t2\ntotal\t9\n"

// Its templates have short names. There's a page 404, and a Template:404.
pub const flags = Wiki {
  links: "10 5\n20 10\n21 10\n30 21\n100 20\n101 30\n102 20\n102 21\n103 50\n104 50\n100 404\n",
  titles: """
    5\t828\tModule:Flags
    10\t10\tTemplate:Flag
    20\t10\tTemplate:Infobox_country
    21\t10\tTemplate:Infobox city
    30\t10\tTemplate:Infobox capital
    50\t10\tTemplate:404
    100\t0\tFrance
    101\t0\tParis
    102\t0\tSingapore
    103\t0\tOak

    """,
  indexed: "11 links and 10 titles",
}

// The articles Paris and Oak have templates of the same names, and nothing includes Oak's.
pub const namesakes = Wiki {
  links: "20 10\n100 20\n101 100\n",
  titles: """
    10\t10\tTemplate:Flag
    20\t10\tTemplate:Paris
    30\t0\tTemplate:Oak
    100\t0\tParis
    101\t0\tFrance
    102\t0\tOak

    """,
  indexed: "3 links and 6 titles",
}

// It has a tie, a cycle, a repeated link, the lowest and highest pages, and two pairs of namesakes.
pub const tangle = Wiki {
  links: "20 10\n21 10\n100 21\n100 20\n100 20\n0 100\n4294967295 0\n10 4294967295\n21 21\n",
  titles: """
    10\t10\tTemplate:Flag
    20\t10\tTemplate:Paris
    30\t10\tTemplate:Oak
    100\t0\tParis
    0\t0\tFrance
    102\t0\tOak

    """,
  indexed: "8 links and 6 titles",
}

// A wiki to make slips on. Nothing includes Paris, there's no page 404, and 60 includes only
// itself.
pub const slips = Wiki {
  links: "20 10\n21 10\n30 21\n100 20\n101 30\n100 50\n101 50\n60 60\n",
  titles: """
    10\t10\tTemplate:Flag
    20\t10\tTemplate:Infobox_country
    21\t10\tTemplate:Infobox_city
    50\t10\tTemplate:404
    100\t0\tFrance
    101\t0\tParis

    """,
  indexed: "8 links and 6 titles",
}

// Templates 0 to 6 are each included by 1,000 pages, which make a block.
pub fn wide_wiki() -> Text { List.filled_by(7000, i => "{i + 10} {i / 1000}\n").join("") }

// What an earlier version wrote for a list with no links.
const empty_numbers: List<u8> = [0, 0, 0, 0, 0, 0, 0, 0, 0, 2, 0, 0, 80, 231, 15, 100]
pub const empty_index: List<u8> = concat([empty_numbers, "ripple/2"])
