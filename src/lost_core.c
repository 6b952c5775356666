// The glue between lost_core.stet and the library in lostcore/. A Rules is an lc_table.
// files: lostcore
// cc: -Ilostcore lostcore/lostcore.c
#include <string.h>
#include "lostcore.h"
#include "stet.h"

static void lost_core_free_Rules(Rules *self) { lc_free((lc_table *)self); }

static StetOutcome lost_core_Rules_load(Text file, StetOutcome ok(Rules *result)) {
  lc_error error;
  lc_table *table = lc_load(file.data, &error);
  if (table) return ok((Rules *)table);
  if (error.line == 0) return stet_fail("%s", error.message);
  return stet_fail("line %ld: %s", error.line, error.message);
}

static uint32_t lost_core_Rules_checksum(Rules *self) {
  return (uint32_t)lc_checksum((lc_table *)self);
}

static StetOutcome lost_core_Rules_place(Rules *self, TextList rocks, int64_t shortfall,
                                         StetOutcome ok(IntList result)) {
  const char **codes = stet_allocate((rocks.size + 1) * sizeof *codes);
  for (size_t i = 0; i < rocks.size; i++) {
    // The library would stop at a zero byte, and take the code for another.
    Text rock = rocks.data[i];
    if (strlen(rock.data) != rock.size) return fail_with_NoRule((NoRule){.piece = (int64_t)i});
    codes[i] = rock.data;
  }

  long *gaps = stet_allocate((rocks.size + 1) * sizeof *gaps);
  size_t unknown;
  if (!lc_place((lc_table *)self, codes, rocks.size, (long)shortfall, gaps, &unknown)) {
    return fail_with_NoRule((NoRule){.piece = (int64_t)unknown});
  }

  IntList result = {0};
  for (size_t i = 0; i <= rocks.size; i++) stet_push(&result, gaps[i]);
  return ok(result);
}
