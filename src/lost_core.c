// The glue between lost_core.stet and the library in lostcore/. A Rules is an lc_table.
// files: lostcore
// cc: -Ilostcore lostcore/lostcore.c
#include "lostcore.h"
#include "stet.h"

static void lost_core_free_Rules(Rules *self) { lc_free((lc_table *)self); }

static StetOutcome lost_core_Rules_load(Text file, StetOutcome ok(Rules *result)) {
  lc_error error;
  lc_table *table = lc_load(file.data, &error);
  if (table) return ok((Rules *)table);
  if (error.line == 0) return stet_fail("%s", error.message);
  return stet_fail("line %ld: %s", error.line, error.message);
}

static uint32_t lost_core_Rules_checksum(Rules *self) {
  return (uint32_t)lc_checksum((lc_table *)self);
}
