// An index keeps its titles in three trees (trees.stet):
//
//   titles       each page's title, by its number
//   namespaces   each page's namespace, in 2 bytes, so that a count needn't read the titles
//   hashes       each page's number, in 4 bytes, by the hash of its title
import xxh

// Different titles can share a hash.
pub fn hash_of(title: [u8]) -> u32 { u32.wrap(xxh.xxh64(title)) }
