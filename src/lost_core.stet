// The site's older library of lost-core rules, which is in lostcore/. lost_core.c answers the port.
import glue
import grants

// The library's table of rules for each rock type, which stays in the library's own process.
pub foreign type Rules

pub port LostCore {
  Rules.load(file: grants.Readable) -> Rules fails glue.LibraryError

  // A hash of the file that the table was loaded from.
  Rules.checksum(self) readonly -> u32
}
