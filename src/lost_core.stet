// The site's older library of lost-core rules, which is in lostcore/. lost_core.c answers the port.
import glue
import grants
import ./units { Length, Millimetres }

// The library's table of rules for each rock type, which stays in the library's own process.
pub foreign type Rules

// The rock of the piece at this index has no rule, and there's no rule for `*`.
pub data NoRule { piece: Size }

pub port LostCore {
  Rules.load(file: grants.Readable) -> Rules fails glue.LibraryError

  // A hash of the file that the table was loaded from.
  Rules.checksum(self) readonly -> u32

  // Returns the lost core above each piece, and then that below the last. It may leave some of the
  // shortfall unassigned. An odd rock code crashes the library, and then this panics.
  Rules.place(self, rocks: [Text], shortfall: Length) readonly -> List<Millimetres> fails NoRule
    guarded claim if succeeds { result.size == rocks.size + 1 and result.sum() <= shortfall }
}
