// Puts a search's answer into words. The search gives numbers, and their titles are looked up here.
import ./index_file { IndexFile }
import ./pairs { Page }
import ./queries { Query }
import ./report
import ./search { Answer, search }
import ./search_sizes { SearchSizes }
import ./titles { Labels }

pub data Reply {
  answer: Answer,
  text: List<u8>,      // The counts, and then the chains.
  warning: List<u8>?,  // If no page is affected, this says which one was searched.
}

// The whole reply is made before any is printed or the list is saved, so a failure leaves neither.
pub fn reply_to(index: IndexFile, query: Query, sizes: SearchSizes) -> Reply {
  index.input.if_unchanged(() => {
    // A scan checks the whole index, and its levels would read only the links.
    if query.scan is :everything and index.titles() is some(titles) { titles.check() }
    answer = search(index, query, sizes)
    text = counts_and_chains(index, query, answer)
    warning = if answer.affects_no_pages() {
      some(warning_for(index, query.template))
    } else {
      none
    }

    Reply { answer, text, warning }
  })
}

fn counts_and_chains(index: IndexFile, query: Query, answer: Answer) -> List<u8> {
  labels = if index.titles() is some(titles) {
    titles.labels((query.chains + answer.chains.flat_map(chain => chain else [])).sorted())
  } else {
    Labels {}
  }

  var text = report.counts_by_depth(answer.counts).into_bytes()
  for at, page in query.chains {
    text.extend(report.chain_line(page, answer.chains[at], labels))
  }

  text
}

fn warning_for(index: IndexFile, template: Page) -> List<u8> {
  titles = index.titles() else return report.unused_line(template, none)
  report.unused_line(template, titles.of([template]).get(template))
}
