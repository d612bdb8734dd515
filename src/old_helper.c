// Connects old_helper.stet to the helper in legacy/, which numbers all of a puzzle's things in one run.
// files: legacy
// cc: -Ilegacy legacy/helper.c
#include <stdlib.h>
#include <string.h>
#include "helper.h"
#include "stet.h"

static struct helper *unwrap(Helper *self) { return (struct helper *)self; }

static bool has_zero_byte(Text text) { return strlen(text.data) != text.size; }

static StetOutcome fail_with_error(struct helper_error error) {
  if (error.word.length == 0) return stet_fail("%s", error.message);
  return stet_fail("%s %.*s", error.message, (int)error.word.length, error.word.start);
}

static Thing thing_from_helper(Helper *self, size_t thing) {
  static const Kind kinds[HELPER_KINDS] = {Kind_person, Kind_pet, Kind_house};
  size_t size = helper_size(unwrap(self));
  return (Thing){kinds[thing / size], thing % size};
}

static Clue clue_from_helper(Helper *self, struct helper_clue clue) {
  Thing a = thing_from_helper(self, clue.a), b = thing_from_helper(self, clue.b);
  switch (clue.form) {
    case HELPER_WITH: return (Clue){Clue_together, .together = {a, b}};
    case HELPER_NOT_WITH: return (Clue){Clue_apart, .apart = {a, b}};
    case HELPER_EITHER: return (Clue){Clue_either, .either = {a, b, thing_from_helper(self, clue.c)}};
    case HELPER_NEXT_TO: return (Clue){Clue_next_to, .next_to = {a, b}};
    case HELPER_LEFT_OF: return (Clue){Clue_left_of, .left_of = {a, b}};
  }
  abort();
}

static void old_helper_free_Helper(Helper *self) { helper_free(unwrap(self)); }

static StetOutcome old_helper_Helper_open(TextList names, StetOutcome ok(Helper *result)) {
  if (names.size % HELPER_KINDS != 0) return stet_fail("each kind needs the same number of names");

  const char **strings = stet_allocate(names.size * sizeof *strings);
  for (size_t i = 0; i < names.size; i++) {
    if (has_zero_byte(names.data[i])) return stet_fail("a name can't have a zero byte");
    strings[i] = names.data[i].data;
  }

  struct helper_error error;
  struct helper *helper = helper_new(strings, names.size / HELPER_KINDS, &error);
  return helper ? ok((Helper *)helper) : fail_with_error(error);
}

static StetOutcome old_helper_Helper_check(Helper *self, Text text, StetOutcome ok(Clue result)) {
  if (has_zero_byte(text)) return stet_fail("a clue can't have a zero byte");

  struct helper_clue clue;
  struct helper_error error;
  if (!helper_check(unwrap(self), text.data, &clue, &error)) return fail_with_error(error);
  return ok(clue_from_helper(self, clue));
}
