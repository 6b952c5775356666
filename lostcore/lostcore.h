/* lostcore: the site's rules for where in a run lost core goes.
 *
 * A rules file has a line for each rock type, and # starts a comment:
 *
 *     CODE  PLACE  WEIGHT  [MAX_MM]
 *
 * CODE is 1 to 8 letters and digits, in either case, or * for every code that isn't listed.
 * PLACE is above, below or around: the side of a piece where its share of the loss goes.
 * WEIGHT, from 0 to 1000, is how readily the rock is lost.
 * MAX_MM, if it's there, is the most that one piece accounts for.
 */
#ifndef LOSTCORE_H
#define LOSTCORE_H

typedef struct lc_table lc_table;

typedef struct {
  long line; /* 0 if the fault isn't in any one line */
  const char *message;
} lc_error;

/* Loads a rules file. Returns NULL and fills in *error if it can't. */
lc_table *lc_load(const char *path, lc_error *error);

void lc_free(lc_table *table);

/* Returns a 32-bit hash of the file that the table was loaded from. */
unsigned long lc_checksum(const lc_table *table);

#endif
