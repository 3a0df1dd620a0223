import system { FakeDisk }
import ./samples { Few, SmallBlock, page }
import ./scratch { Scratch }

with Fs, Disk, FileInfo, FileControl = FakeDisk.new()

test "chains are whole, however the trail is cut into pieces" (
  steps: List<(Few, Few)>,
  asked: List<Few>,
  piece_size: SmallBlock,
  memory: u8,
) {
  with Scratch = scratch.shelves("/tmp", memory) {
    // Each new page is reached through any of those before it, and so extends that one's chain.
    template = page(6)
    var trail = Trail.new(piece_size), chains: List<List<Page>> = [[template]]
    trail.add([pair(template, template)])
    for (number, earlier) in steps {
      if chains.any(chain => chain[0] == page(number)) { continue }
      rest = chains[earlier % chains.size]
      trail.add([pair(page(number), rest[0])])
      chains.push([page(number)] + rest)
    }

    pages = asked.map(number => page(number))
    expect trail.chains(pages, template)
      == pages.map(wanted => chains.filter(chain => chain[0] == wanted).pop())
  }
}
