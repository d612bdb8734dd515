/* The puzzle club's logic grid helper.
 *
 * A puzzle has `size` people, `size` pets and `size` houses. These things are numbered from 0 in
 * that order, with the houses from left to right. The helper aborts if memory runs out. */
#ifndef HELPER_H
#define HELPER_H

#include <stdbool.h>
#include <stddef.h>

enum { HELPER_PEOPLE, HELPER_PETS, HELPER_HOUSES, HELPER_KINDS };

enum helper_form { HELPER_WITH, HELPER_NOT_WITH, HELPER_EITHER, HELPER_NEXT_TO, HELPER_LEFT_OF };

struct helper_clue {
  enum helper_form form;
  size_t a, b;
  size_t c; /* Only HELPER_EITHER has a third thing. */
};

/* A word, which points into the caller's text and has no zero byte at its end. */
struct helper_word {
  const char *start;
  size_t length;
};

/* Why something was refused, and the word at fault, which is empty if there's no single one. */
struct helper_error {
  const char *message;
  struct helper_word word;
};

struct helper;

/* Copies 3 * size names. Returns NULL and sets *error if two are the same. */
struct helper *helper_new(const char *const *names, size_t size, struct helper_error *error);
void helper_free(struct helper *helper);
size_t helper_size(const struct helper *helper);

/* The clue checker. Sets *clue and returns true, or sets *error and returns false. */
bool helper_check(const struct helper *helper, const char *text, struct helper_clue *clue,
                  struct helper_error *error);

/* Adds a clue that helper_check gave, under a number that no other clue has. */
void helper_add(struct helper *helper, long long number, struct helper_clue clue);

/* Removes a clue, or returns false if none has that number. The grid doesn't say why a pairing was
 * ruled out, so this wipes it and starts over from the clues that are left. */
bool helper_remove(struct helper *helper, long long number);

bool helper_is_ruled_out(const struct helper *helper, size_t a, size_t b);

#endif
