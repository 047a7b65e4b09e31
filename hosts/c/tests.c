// Tests the library through its C header.
#include "backstage.h"

#include <assert.h>
#include <string.h>

#define TEXT(literal) {literal, sizeof literal - 1, 0}
#define LIST(array) {array, sizeof array / sizeof *array, 0}

enum { AVA, BEA };
enum { TUTU, TAILS };
enum { SWANS, TAP, SOLO };

static backstage_Dancer dancers[] = {
    {.name = TEXT("Ava"), .min_change = 60},
    {.name = TEXT("Bea"), .min_change = 60},
};
static backstage_Helper helpers[] = {{.name = TEXT("Pat")}};
static backstage_Costume costumes[] = {
    {.name = TEXT("tutu"), .station = TEXT("booth"), .dressing_time = 90, .needs_helper = true},
    {.name = TEXT("tails"), .station = TEXT("hall"), .dressing_time = 30},
};
static backstage_Role swans[] = {{.dancer = AVA, .costume = TUTU}};
static backstage_Role tap[] = {{.dancer = AVA, .costume = TAILS}};
static backstage_Role solo[] = {{.dancer = BEA, .costume = TAILS}};
static backstage_Dance dances[] = {
    {.title = TEXT("Swans"), .length = 100, .cast = LIST(swans), .is_pinned = true},
    {.title = TEXT("Tap"), .length = 100, .cast = LIST(tap)},
    {.title = TEXT("Solo"), .length = 100, .cast = LIST(solo)},
};
static const backstage_Recital recital = {
    .dancers = LIST(dancers),
    .helpers = LIST(helpers),
    .costumes = LIST(costumes),
    .dances = LIST(dances),
};

// Frees the text too.
static void expect_text(backstage_Text text, const char *expected) {
  assert(text.size == strlen(expected) && memcmp(text.data, expected, text.size) == 0);
  backstage_drop_Text(&text);
}

static void test_a_bad_recital_is_explained(void) {
  backstage_Recital unstaffed = recital;
  unstaffed.helpers.size = 0;
  backstage_ShowOrBadRecital made = backstage_Show_new(&unstaffed);
  assert(made.kind == backstage_ShowOrBadRecital_failed);
  expect_text(backstage_explain_bad_recital(&made.failed),
              "costume 0 needs a helper, and there are none");
}

int main(void) {
  test_a_bad_recital_is_explained();
}
