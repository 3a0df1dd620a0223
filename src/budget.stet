// Divides --memory among the cores, their jobs and the scratch data. Each `memory` here is all of
// it, in bytes.
import cores
import ./external_link_sort
import ./external_record_sort
import ./indexing
import ./list_reading { Source }
import ./search_sizes { SearchSizes }
import ./title_indexing

// About what a core's smallest jobs need, to index and to search with a list or without one.
pub table Work | bytes_per_core: Size {
  indexing     | 32 << 20
  listing      | 32 << 20
  counting     | 8 << 20
}

// Cores beyond four are used only if there's enough for each. Call this before asking for sizes.
pub fn limit_cores(work: Work, memory: Size) { cores.at_most(max(memory / work.bytes_per_core, 4)) }

// A core's part of the memory, which sets the size of its jobs. It's never more than a quarter.
fn core_share(memory: Size) -> Size { memory / max(cores.count(), 4) }

// The sizes of some work's jobs, and how much of its scratch data may stay in memory.
pub data Budget<S> { sizes: S, scratch_bytes: Size }

pub fn for_links(source: Source, memory: Size) -> Budget<indexing.Sizes> {
  links = links_per_run(source, memory)
  Budget {
    sizes: indexing.Sizes {
      reading: list_reading.Sizes { span_bytes: 16 * links, batch_items: links },
      sorting: external_link_sort.Sizes { job_links: links / 2, fan_in: links / 512 },
    },

    // If the runs can't all stay in memory, keeping some of them there would save little time.
    scratch_bytes: match source {
      :file(list) => if list.size <= memory { memory } else { 0 }
      :stream(_) => memory / 8
    },
  }
}

// Larger runs take longer to sort, but there are fewer for the merge to read a piece of. Each core
// needs about 16 bytes for each link of its run, or nearly 64 with a stream's text as well.
fn links_per_run(source: Source, memory: Size) -> Size {
  links = match source {
    :file(list) => min((64 * list.size).isqrt(), core_share(memory) / 16)
    :stream(_) => min(1 << 20, core_share(memory) / 64)
  }

  links.clamp(1 << 17, 1 << 24)
}

// Each core needs about 200 bytes for each entry of its batch, or 350 with a stream's text as well.
// A span's bytes limit those that have long titles.
pub fn for_titles(memory: Size) -> Budget<title_indexing.Sizes> {
  entries = (core_share(memory) / 512).clamp(1 << 15, 1 << 17)
  Budget {
    sizes: title_indexing.Sizes {
      reading: list_reading.Sizes { span_bytes: 32 * entries, batch_items: entries },
      sorting: external_record_sort.Sizes { fan_in: entries / 128 },
    },
    scratch_bytes: memory / 8,
  }
}

// A listed page takes far more room than a link, since several jobs' lines wait to be written.
pub fn for_search(memory: Size) -> Budget<SearchSizes> {
  Budget {
    sizes: SearchSizes {
      largest_job: (core_share(memory) / 32).clamp(1 << 17, 1 << 22),
      largest_listing: (core_share(memory) / 256).clamp(1 << 17, 1 << 22),
      titled_lines: (core_share(memory) / 4096).clamp(1 << 12, 1 << 16),
      known_vias: (memory / 1024).clamp(1 << 16, 1 << 22),
    },

    // The rest is for the jobs that are running. More for scratch data gains no time.
    scratch_bytes: memory / 3,
  }
}
