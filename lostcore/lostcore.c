#include "lostcore.h"

#include <ctype.h>
#include <errno.h>
#include <stdio.h>
#include <stdlib.h>
#include <string.h>

#define MAX_CODE 8
#define MAX_WEIGHT 1000L
#define MAX_MM 2147483647L
#define BLANKS " \t"

enum place { ABOVE, BELOW, AROUND };

struct rule {
  char code[MAX_CODE + 1];
  enum place place;
  long weight;
  long max_mm;
  long line;
};

struct lc_table {
  struct rule *rules; /* sorted by code */
  size_t count;
  unsigned long checksum;
};

/* Copies a rock code in capitals. Returns 0 if it isn't 1 to 8 letters and digits. */
static int copy_code(char *to, const char *from) {
  size_t i, size = strlen(from);
  if (size < 1 || size > MAX_CODE) return 0;
  for (i = 0; i < size; i++) {
    if (!isalnum((unsigned char)from[i])) return 0;
    to[i] = (char)toupper((unsigned char)from[i]);
  }
  to[size] = '\0';
  return 1;
}

static int compare_rules(const void *a, const void *b) {
  return strcmp(((const struct rule *)a)->code, ((const struct rule *)b)->code);
}

/* Ends the text at its first LF, CR LF or CR. Returns what follows, or NULL if there is none. */
static char *cut_line(char *text) {
  char *end = strpbrk(text, "\r\n"), *next;
  if (!end) return NULL;
  next = end + (end[0] == '\r' && end[1] == '\n' ? 2 : 1);
  *end = '\0';
  return next;
}

/* Cuts the next word off *rest. Returns NULL if there is none. */
static char *next_word(char **rest) {
  char *word = *rest + strspn(*rest, BLANKS);
  char *end = word + strcspn(word, BLANKS);
  if (end == word) return NULL;
  *rest = *end ? end + 1 : end;
  *end = '\0';
  return word;
}

static int parse_number(const char *word, long max, long *number) {
  if (word[strspn(word, "0123456789")] != '\0') return 0;
  errno = 0;
  *number = strtol(word, NULL, 10);
  return errno == 0 && *number <= max;
}

/* Returns what's wrong with a line that isn't blank, or NULL once it has filled in *rule. */
static const char *parse_rule(char *line, struct rule *rule) {
  char *code = next_word(&line);
  char *place = next_word(&line);
  char *weight = next_word(&line);
  char *max_mm = next_word(&line);
  if (!weight || next_word(&line)) return "expected CODE PLACE WEIGHT [MAX_MM]";

  if (strcmp(code, "*") == 0) strcpy(rule->code, "*");
  else if (!copy_code(rule->code, code)) return "the code must be 1 to 8 letters and digits, or *";

  if (strcmp(place, "above") == 0) rule->place = ABOVE;
  else if (strcmp(place, "below") == 0) rule->place = BELOW;
  else if (strcmp(place, "around") == 0) rule->place = AROUND;
  else return "the place must be above, below or around";

  if (!parse_number(weight, MAX_WEIGHT, &rule->weight)) return "the weight must be from 0 to 1000";
  rule->max_mm = MAX_MM;
  if (max_mm && !parse_number(max_mm, MAX_MM, &rule->max_mm)) {
    return "the maximum must be from 0 to 2147483647";
  }
  return NULL;
}

/* Fills in the table's rules, and cuts up the text as it goes. Sets *error if it can't. */
static void parse_rules(char *text, lc_table *table, lc_error *error) {
  size_t most_lines = 1, i;
  long number = 0;
  char *line, *next;

  if (strncmp(text, "\xef\xbb\xbf", 3) == 0) text += 3; /* a byte-order mark */
  for (line = text; *line; line++) most_lines += *line == '\n' || *line == '\r';
  table->rules = calloc(most_lines, sizeof *table->rules);
  if (!table->rules) {
    error->message = "out of memory";
    return;
  }

  for (line = text; line; line = next) {
    number++;
    next = cut_line(line);
    line[strcspn(line, "#")] = '\0';
    if (line[strspn(line, BLANKS)] == '\0') continue;

    error->message = parse_rule(line, &table->rules[table->count]);
    if (error->message) {
      error->line = number;
      return;
    }
    table->rules[table->count++].line = number;
  }

  if (table->count == 0) error->message = "it has no rules";
  qsort(table->rules, table->count, sizeof *table->rules, compare_rules);
  for (i = 1; i < table->count; i++) {
    const struct rule *a = &table->rules[i - 1], *b = &table->rules[i];
    if (compare_rules(a, b) == 0) {
      error->line = a->line > b->line ? a->line : b->line;
      error->message = "this code already has a rule";
      return;
    }
  }
}

/* Returns all of a file as a string that the caller frees, or sets *error and returns NULL. */
static char *read_text(const char *path, lc_error *error) {
  char *text = NULL;
  size_t size = 0, room = 0;
  FILE *file = fopen(path, "rb");
  if (!file) {
    error->message = strerror(errno);
    return NULL;
  }

  do {
    char *larger;
    room = 2 * room + 4096;
    larger = realloc(text, room + 1);
    if (!larger) {
      error->message = "out of memory";
      break;
    }
    text = larger;
    size += fread(text + size, 1, room - size, file);
    text[size] = '\0';
    if (ferror(file)) error->message = strerror(errno);
    else if (strlen(text) != size) error->message = "it isn't a text file";
  } while (size == room && !error->message);

  fclose(file);
  if (!error->message) return text;
  free(text);
  return NULL;
}

/* FNV-1a */
static unsigned long hash_text(const char *text) {
  unsigned long hash = 2166136261UL;
  for (; *text; text++) hash = ((hash ^ (unsigned char)*text) * 16777619UL) & 0xffffffffUL;
  return hash;
}

lc_table *lc_load(const char *path, lc_error *error) {
  lc_table *table;
  char *text;

  error->line = 0;
  error->message = NULL;
  text = read_text(path, error);
  if (!text) return NULL;

  table = calloc(1, sizeof *table);
  if (table) {
    table->checksum = hash_text(text);
    parse_rules(text, table, error);
  } else {
    error->message = "out of memory";
  }

  free(text);
  if (!error->message) return table;
  lc_free(table);
  return NULL;
}

void lc_free(lc_table *table) {
  if (table) free(table->rules);
  free(table);
}

unsigned long lc_checksum(const lc_table *table) { return table->checksum; }

static const struct rule *find_rule(const lc_table *table, const char *code) {
  struct rule key;
  const struct rule *rule;
  if (!copy_code(key.code, code)) abort();
  rule = bsearch(&key, table->rules, table->count, sizeof key, compare_rules);
  if (rule) return rule;

  strcpy(key.code, "*");
  return bsearch(&key, table->rules, table->count, sizeof key, compare_rules);
}

int lc_place(const lc_table *table, const char *const *codes, size_t count, long shortfall_mm,
             long *gaps_mm, size_t *unknown) {
  long long total_weight = 0, carry = 0;
  size_t i;

  for (i = 0; i < count; i++) {
    const struct rule *rule = find_rule(table, codes[i]);
    if (!rule) {
      *unknown = i;
      return 0;
    }
    total_weight += rule->weight;
  }

  for (i = 0; i <= count; i++) gaps_mm[i] = 0;
  if (total_weight == 0) return 1;

  for (i = 0; i < count; i++) {
    const struct rule *rule = find_rule(table, codes[i]);
    /* What rounding takes from one share is carried to the next. */
    long long due = (long long)shortfall_mm * rule->weight + carry;
    long share = (long)(due / total_weight), above;
    carry = due % total_weight;
    if (share > rule->max_mm) share = rule->max_mm;

    above = rule->place == ABOVE ? share : rule->place == AROUND ? share / 2 : 0;
    gaps_mm[i] += above;
    gaps_mm[i + 1] += share - above;
  }
  return 1;
}
