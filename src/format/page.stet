// This folder says what a store's files hold. A store is a folder with these two:
//
//   pages    numbered pages, each of which ends in its checksum, and then the manifest. Page 0 is
//            the header, and the others hold the areas
//   journal  a change that may not be in `pages` yet. It's only there during a commit, or after one
//            that was interrupted
import ../damage

pub const page_size = 4096

// How many of a page's bytes are left beside its checksum.
pub const page_capacity = page_size - damage.checksum_size

pub type Page = [u8; page_capacity]

// This divides `page_capacity`, so no word is split between two pages.
pub const word_size = 8
