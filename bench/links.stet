// Prints a made-up encyclopedia's links in page order, and on standard error some of its templates,
// from the most widely used to the least. Its arguments are the number of pages, and the distance
// between their numbers.
import io
import random

const pages_per_template = 40

fn main() -> u8 {
  [some(pages), some(spacing)] = Env.args().map(argument => argument.to_int()) else return 2
  var rng = random.new(1)

  // A template mostly includes ones that rank before it.
  var shuffled = List.filled_by(pages, i => i)
  rng.shuffle(edit shuffled)
  templates = shuffled[..pages / pages_per_template]
  ranks = Map.of_pairs(List.filled_by(templates.size, rank => (templates[rank], rank)))

  // Popularity follows Zipf's law, in an order that has little to do with rank.
  var by_popularity = copy templates
  rng.shuffle(edit by_popularity)
  zipf_range = (F64(templates.size) / 3.0 + 1.0).ln()

  io.with_stdout(
    add => for page in 0..pages {
      var included = List<Int>()
      if ranks.get(page) is some(rank) {
        for percent in [100, 50, 15] {
          if rank > 0 and rng.below(100) < percent { included.push(templates[rng.below(rank)]) }
        }

        // This one may close a cycle.
        if rng.below(200) == 0 {
          included.push(templates[rng.below(min(2 * rank + 2, ranks.size))])
        }
      } else {
        for _ in 0..=rng.below(19) {
          place = 3.0 * (rng.float() * zipf_range).exp() - 3.0
          included.push(by_popularity[place.to_int_clamped(0, templates.size - 1)])
        }
      }

      for template in included { add("{page * spacing} {template * spacing}\n") }
    }
  )

  var rank = 0
  while rank < templates.size {
    io.print_error("{templates[rank] * spacing}")
    rank += rank * 2 / 5 + 1
  }

  0
}
