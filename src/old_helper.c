// Connects old_helper.stet to the helper in legacy/, which numbers all of a puzzle's things in one run.
// files: legacy
// cc: -Ilegacy legacy/helper.c
#include <stdlib.h>
#include <string.h>
#include "helper.h"
#include "stet.h"

static struct helper *unwrap(Helper *self) { return (struct helper *)self; }

static bool has_zero_byte(Text text) { return strlen(text.data) != text.size; }

static StetOutcome fail_with_error(struct helper_error error) {
  if (error.word.length == 0) return stet_fail("%s", error.message);
  return stet_fail("%s %.*s", error.message, (int)error.word.length, error.word.start);
}

static Thing thing_from_helper(Helper *self, size_t thing) {
  static const Kind kinds[HELPER_KINDS] = {Kind_person, Kind_pet, Kind_house};
  size_t size = helper_size(unwrap(self));
  return (Thing){kinds[thing / size], thing % size};
}

static Clue clue_from_helper(Helper *self, struct helper_clue clue) {
  Thing a = thing_from_helper(self, clue.a), b = thing_from_helper(self, clue.b);
  switch (clue.form) {
    case HELPER_WITH: return (Clue){Clue_together, .together = {a, b}};
    case HELPER_NOT_WITH: return (Clue){Clue_apart, .apart = {a, b}};
    case HELPER_EITHER: return (Clue){Clue_either, .either = {a, b, thing_from_helper(self, clue.c)}};
    case HELPER_NEXT_TO: return (Clue){Clue_next_to, .next_to = {a, b}};
    case HELPER_LEFT_OF: return (Clue){Clue_left_of, .left_of = {a, b}};
  }
  abort();
}

static size_t thing_to_helper(Helper *self, Thing thing) {
  static const size_t kinds[] = {
      [Kind_person] = HELPER_PEOPLE, [Kind_pet] = HELPER_PETS, [Kind_house] = HELPER_HOUSES};
  size_t size = helper_size(unwrap(self));
  if ((size_t)thing.index >= size) abort();
  return kinds[thing.kind_] * size + thing.index;
}

static struct helper_clue pair_to_helper(Helper *self, enum helper_form form, ThingThingTuple pair) {
  return (struct helper_clue){form, thing_to_helper(self, pair.item0), thing_to_helper(self, pair.item1), 0};
}

static struct helper_clue clue_to_helper(Helper *self, Clue clue) {
  switch (clue.kind) {
    case Clue_together: return pair_to_helper(self, HELPER_WITH, clue.together);
    case Clue_apart: return pair_to_helper(self, HELPER_NOT_WITH, clue.apart);
    case Clue_next_to: return pair_to_helper(self, HELPER_NEXT_TO, clue.next_to);
    case Clue_left_of: return pair_to_helper(self, HELPER_LEFT_OF, clue.left_of);
    case Clue_either:
      return (struct helper_clue){HELPER_EITHER, thing_to_helper(self, clue.either.item0),
                                  thing_to_helper(self, clue.either.item1),
                                  thing_to_helper(self, clue.either.item2)};
  }
  abort();
}

static void old_helper_free_Helper(Helper *self) { helper_free(unwrap(self)); }

static StetOutcome old_helper_Helper_open(TextList names, StetOutcome ok(Helper *result)) {
  if (names.size % HELPER_KINDS != 0) return stet_fail("each kind needs the same number of names");

  const char **strings = stet_allocate(names.size * sizeof *strings);
  for (size_t i = 0; i < names.size; i++) {
    if (has_zero_byte(names.data[i])) return stet_fail("a name can't have a zero byte");
    strings[i] = names.data[i].data;
  }

  struct helper_error error;
  struct helper *helper = helper_new(strings, names.size / HELPER_KINDS, &error);
  return helper ? ok((Helper *)helper) : fail_with_error(error);
}

static StetOutcome old_helper_Helper_check(Helper *self, Text text, StetOutcome ok(Clue result)) {
  if (has_zero_byte(text)) return stet_fail("a clue can't have a zero byte");

  struct helper_clue clue;
  struct helper_error error;
  if (!helper_check(unwrap(self), text.data, &clue, &error)) return fail_with_error(error);
  return ok(clue_from_helper(self, clue));
}

static void old_helper_Helper_add(Helper *self, int64_t number, Clue clue) {
  helper_add(unwrap(self), number, clue_to_helper(self, clue));
}

static void old_helper_Helper_withdraw(Helper *self, int64_t number) {
  if (!helper_remove(unwrap(self), number)) abort();
}

static ThingThingTupleList old_helper_Helper_ruled_out(Helper *self) {
  size_t size = helper_size(unwrap(self));
  ThingThingTupleList pairs = {0};
  for (size_t a = 0; a < HELPER_KINDS * size; a++) {
    size_t next_kind = a / size + 1;
    for (size_t b = next_kind * size; b < HELPER_KINDS * size; b++) {
      if (!helper_is_ruled_out(unwrap(self), a, b)) continue;
      stet_push(&pairs, (ThingThingTuple){thing_from_helper(self, a), thing_from_helper(self, b)});
    }
  }
  return pairs;
}
