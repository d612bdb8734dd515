#include "helper.h"

#include <stdlib.h>
#include <string.h>

struct entry {
  long long number;
  struct helper_clue clue;
  struct entry *next;
};

struct helper {
  size_t size;
  char **names;
  struct entry *clues;
  bool *ruled_out; /* A row for each thing, and a column for each thing. */
  bool changed;
};

static void start_over(struct helper *helper);

static void *allocate(size_t count, size_t item_size) {
  void *memory = calloc(count ? count : 1, item_size);
  if (!memory) abort();
  return memory;
}

static size_t thing_count(const struct helper *helper) { return HELPER_KINDS * helper->size; }
static size_t kind_of(const struct helper *helper, size_t thing) { return thing / helper->size; }

static bool is_house(const struct helper *helper, size_t thing) {
  return kind_of(helper, thing) == HELPER_HOUSES;
}

static const struct helper_word no_word = {"", 0};

static bool refuse(struct helper_error *error, const char *message, struct helper_word word) {
  error->message = message;
  error->word = word;
  return false;
}

struct helper *helper_new(const char *const *names, size_t size, struct helper_error *error) {
  for (size_t i = 0; i < HELPER_KINDS * size; i++) {
    for (size_t j = 0; j < i; j++) {
      if (strcmp(names[i], names[j]) != 0) continue;
      refuse(error, "two things are named", (struct helper_word){names[i], strlen(names[i])});
      return NULL;
    }
  }

  struct helper *helper = allocate(1, sizeof *helper);
  helper->size = size;
  helper->names = allocate(thing_count(helper), sizeof *helper->names);
  for (size_t i = 0; i < thing_count(helper); i++) {
    helper->names[i] = strcpy(allocate(strlen(names[i]) + 1, 1), names[i]);
  }
  helper->ruled_out = allocate(thing_count(helper), thing_count(helper) * sizeof(bool));
  start_over(helper);
  return helper;
}

void helper_free(struct helper *helper) {
  for (size_t i = 0; i < thing_count(helper); i++) free(helper->names[i]);
  while (helper->clues) {
    struct entry *entry = helper->clues;
    helper->clues = entry->next;
    free(entry);
  }
  free(helper->ruled_out);
  free(helper->names);
  free(helper);
}

size_t helper_size(const struct helper *helper) { return helper->size; }

/* ---- The clue checker ---- */

/* Each _ stands for a name. No text can match two of these, whatever the names are. */
static const struct {
  const char *pattern;
  enum helper_form form;
} wordings[] = {
    {"_ is with _", HELPER_WITH},         {"_ is in _", HELPER_WITH},
    {"_ is not with _", HELPER_NOT_WITH}, {"_ is not in _", HELPER_NOT_WITH},
    {"_ is with _ or _", HELPER_EITHER},  {"_ is in _ or _", HELPER_EITHER},
    {"_ is next to _", HELPER_NEXT_TO},   {"_ is left of _", HELPER_LEFT_OF},
};

/* Moves *text past its next word. The word is empty at the end of the text. */
static struct helper_word next_word(const char **text) {
  const char *start = *text + strspn(*text, " \t");
  size_t length = strcspn(start, " \t");
  *text = start + length;
  return (struct helper_word){start, length};
}

static bool same_word(struct helper_word a, struct helper_word b) {
  return a.length == b.length && memcmp(a.start, b.start, a.length) == 0;
}

/* Fills in the names and returns how many there are, or returns 0 if the text doesn't match. */
static size_t match_wording(const char *pattern, const char *text, struct helper_word names[3]) {
  size_t count = 0;
  for (;;) {
    struct helper_word wanted = next_word(&pattern), word = next_word(&text);
    if (wanted.length == 0 || word.length == 0) return wanted.length == word.length ? count : 0;
    if (*wanted.start == '_') {
      names[count++] = word;
    } else if (!same_word(wanted, word)) {
      return 0;
    }
  }
}

static bool find_thing(const struct helper *helper, struct helper_word name, size_t *thing) {
  for (*thing = 0; *thing < thing_count(helper); ++*thing) {
    const char *known = helper->names[*thing];
    if (same_word(name, (struct helper_word){known, strlen(known)})) return true;
  }
  return false;
}

bool helper_check(const struct helper *helper, const char *text, struct helper_clue *clue,
                  struct helper_error *error) {
  struct helper_word names[3];
  size_t count = 0;
  enum helper_form form = HELPER_WITH;
  for (size_t i = 0; count == 0 && i < sizeof wordings / sizeof *wordings; i++) {
    count = match_wording(wordings[i].pattern, text, names);
    form = wordings[i].form;
  }
  if (count == 0) {
    return refuse(error,
                  "expected A is with B, A is not with B, A is with B or C, A is next to B, "
                  "or A is left of B",
                  no_word);
  }

  size_t things[3] = {0};
  for (size_t i = 0; i < count; i++) {
    if (!find_thing(helper, names[i], &things[i])) return refuse(error, "nothing is named", names[i]);
    for (size_t j = 0; j < i; j++) {
      if (things[i] == things[j]) return refuse(error, "the clue repeats", names[i]);
    }
  }

  if (form == HELPER_NEXT_TO || form == HELPER_LEFT_OF) {
    if (is_house(helper, things[0]) && is_house(helper, things[1])) {
      return refuse(error, "the order of the houses is already known", no_word);
    }
  } else {
    for (size_t i = 1; i < count; i++) {
      if (kind_of(helper, things[i]) == kind_of(helper, things[0])) {
        return refuse(error, "two people, two pets or two houses are never paired", no_word);
      }
    }
  }

  *clue = (struct helper_clue){form, things[0], things[1], things[2]};
  return true;
}

/* ---- The grid ---- */

static size_t first_of(const struct helper *helper, size_t kind) { return kind * helper->size; }

bool helper_is_ruled_out(const struct helper *helper, size_t a, size_t b) {
  if (kind_of(helper, a) == kind_of(helper, b)) return a != b;
  return helper->ruled_out[a * thing_count(helper) + b];
}

static void rule_out(struct helper *helper, size_t a, size_t b) {
  if (kind_of(helper, a) == kind_of(helper, b) || helper_is_ruled_out(helper, a, b)) return;
  helper->ruled_out[a * thing_count(helper) + b] = true;
  helper->ruled_out[b * thing_count(helper) + a] = true;
  helper->changed = true;
}

/* Leaves a with no choice but b or c, which are of one kind and may be the same. */
static void rule_out_others(struct helper *helper, size_t a, size_t b, size_t c) {
  size_t first = first_of(helper, kind_of(helper, b));
  for (size_t other = first; other < first + helper->size; other++) {
    if (other != b && other != c) rule_out(helper, a, other);
  }
}

static bool has_no_other_choice(const struct helper *helper, size_t a, size_t b) {
  size_t first = first_of(helper, kind_of(helper, b));
  for (size_t other = first; other < first + helper->size; other++) {
    if (other != b && !helper_is_ruled_out(helper, a, other)) return false;
  }
  return true;
}

/* Two things that are paired have no other partners, and what one can't have, nor can the other. */
static void pair_up(struct helper *helper, size_t a, size_t b) {
  rule_out_others(helper, a, b, b);
  rule_out_others(helper, b, a, a);
  size_t third_kind = HELPER_PEOPLE + HELPER_PETS + HELPER_HOUSES - kind_of(helper, a) - kind_of(helper, b);
  size_t first = first_of(helper, third_kind);
  for (size_t c = first; c < first + helper->size; c++) {
    if (helper_is_ruled_out(helper, a, c)) rule_out(helper, b, c);
    if (helper_is_ruled_out(helper, b, c)) rule_out(helper, a, c);
  }
}

/* Rules a out of each house from which b can't be within `reach` doors, looking in
 * the directions that are allowed. */
static void keep_in_reach(struct helper *helper, size_t a, size_t b, size_t reach, bool leftward,
                          bool rightward) {
  size_t first = first_of(helper, HELPER_HOUSES);
  for (size_t at = 0; at < helper->size; at++) {
    bool is_possible = false;
    for (size_t doors = 1; doors <= reach; doors++) {
      if (leftward && doors <= at) is_possible |= !helper_is_ruled_out(helper, b, first + at - doors);
      if (rightward && at + doors < helper->size) {
        is_possible |= !helper_is_ruled_out(helper, b, first + at + doors);
      }
    }
    if (!is_possible) rule_out(helper, a, first + at);
  }
}

static void apply_clue(struct helper *helper, struct helper_clue clue) {
  size_t a = clue.a, b = clue.b, c = clue.c;
  switch (clue.form) {
    case HELPER_WITH:
      pair_up(helper, a, b);
      break;
    case HELPER_NOT_WITH:
      rule_out(helper, a, b);
      break;
    case HELPER_EITHER:
      if (kind_of(helper, b) == kind_of(helper, c)) rule_out_others(helper, a, b, c);
      if (helper_is_ruled_out(helper, a, b)) pair_up(helper, a, c);
      if (helper_is_ruled_out(helper, a, c)) pair_up(helper, a, b);
      break;
    case HELPER_NEXT_TO:
      rule_out(helper, a, b);
      keep_in_reach(helper, a, b, 1, true, true);
      keep_in_reach(helper, b, a, 1, true, true);
      break;
    case HELPER_LEFT_OF:
      rule_out(helper, a, b);
      keep_in_reach(helper, a, b, helper->size, false, true);
      keep_in_reach(helper, b, a, helper->size, true, false);
      break;
  }
}

static void sweep_until_settled(struct helper *helper) {
  do {
    helper->changed = false;
    for (struct entry *entry = helper->clues; entry; entry = entry->next) apply_clue(helper, entry->clue);
    for (size_t a = 0; a < thing_count(helper); a++) {
      for (size_t b = 0; b < thing_count(helper); b++) {
        if (kind_of(helper, a) != kind_of(helper, b) && has_no_other_choice(helper, a, b)) {
          pair_up(helper, a, b);
        }
      }
    }
  } while (helper->changed);
}

static void start_over(struct helper *helper) {
  memset(helper->ruled_out, 0, thing_count(helper) * thing_count(helper) * sizeof(bool));
  sweep_until_settled(helper);
}

void helper_add(struct helper *helper, long long number, struct helper_clue clue) {
  struct entry *entry = allocate(1, sizeof *entry);
  *entry = (struct entry){number, clue, helper->clues};
  helper->clues = entry;
  sweep_until_settled(helper);
}

bool helper_remove(struct helper *helper, long long number) {
  for (struct entry **link = &helper->clues; *link; link = &(*link)->next) {
    struct entry *entry = *link;
    if (entry->number != number) continue;
    *link = entry->next;
    free(entry);
    start_over(helper);
    return true;
  }
  return false;
}
