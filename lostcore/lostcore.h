/* lostcore: the site's rules for where in a run lost core goes.
 *
 * A rules file has a line for each rock type, and # starts a comment:
 *
 *     CODE  PLACE  WEIGHT  [MAX_MM]
 *
 * CODE is 1 to 8 letters and digits, in either case, or * for every code that isn't listed.
 * PLACE is above, below or around: the side of a piece where its share of the loss goes.
 * WEIGHT, from 0 to 1000, is how readily the rock is lost.
 * MAX_MM, if it's there, is the most that one piece accounts for.
 *
 * A line ends in LF, CR LF or CR.
 */
#ifndef LOSTCORE_H
#define LOSTCORE_H

#include <stddef.h>

typedef struct lc_table lc_table;

typedef struct {
  long line; /* 0 if the fault isn't in any one line */
  const char *message;
} lc_error;

/* Loads a rules file. Returns NULL and fills in *error if it can't. */
lc_table *lc_load(const char *path, lc_error *error);

void lc_free(lc_table *table);

/* Returns a 32-bit hash of the file that the table was loaded from. */
unsigned long lc_checksum(const lc_table *table);

/* Says where a run's lost core goes. codes has the rock of each of its count pieces, from the top.
 *
 * Each piece takes a share of shortfall_mm in proportion to its weight, up to its maximum. This
 * fills in count + 1 gaps: gaps_mm[i] is the loss above piece i, and the last is below them all.
 * They add up to less than the shortfall if a piece reaches its maximum, or if no piece has weight.
 *
 * Returns 1, or else 0 with the index of a piece that has no rule in *unknown.
 *
 * BUGS: A code that isn't 1 to 8 letters and digits aborts the process.
 */
int lc_place(const lc_table *table, const char *const *codes, size_t count, long shortfall_mm,
             long *gaps_mm, size_t *unknown);

#endif
