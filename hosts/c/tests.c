// Tests the library through its C header.
#include "backstage.h"

#include <assert.h>
#include <stdlib.h>
#include <string.h>

#define TEXT(literal) {literal, sizeof literal - 1, 0}
#define LIST(array) {array, sizeof array / sizeof *array, 0}
#define REPORT(name, ...) ((backstage_Report){.kind = backstage_Report_##name, .name = __VA_ARGS__})
#define DECISION(name, ...) \
  ((backstage_Decision){.kind = backstage_Decision_##name, .name = __VA_ARGS__})

static const backstage_Report tick = {.kind = backstage_Report_tick};
static const backstage_Decision go = {.kind = backstage_Decision_go};

enum { AVA, BEA };
enum { TUTU, TAILS };
enum { SWANS, TAP, SOLO };

static backstage_Dancer dancers[] = {
    {.name = TEXT("Ava"), .min_change = 60},
    {.name = TEXT("Bea"), .min_change = 60},
};
static backstage_Helper helpers[] = {{.name = TEXT("Pat")}};
static backstage_Costume costumes[] = {
    {.name = TEXT("tutu"), .station = TEXT("booth"), .dressing_time = 90, .needs_helper = true},
    {.name = TEXT("tails"), .station = TEXT("hall"), .dressing_time = 30},
};
static backstage_Role swans[] = {{.dancer = AVA, .costume = TUTU}};
static backstage_Role tap[] = {{.dancer = AVA, .costume = TAILS}};
static backstage_Role solo[] = {{.dancer = BEA, .costume = TAILS}};
static backstage_Dance dances[] = {
    {.title = TEXT("Swans"), .length = 100, .cast = LIST(swans), .is_pinned = true},
    {.title = TEXT("Tap"), .length = 100, .cast = LIST(tap)},
    {.title = TEXT("Solo"), .length = 100, .cast = LIST(solo)},
};
static const backstage_Recital recital = {
    .dancers = LIST(dancers),
    .helpers = LIST(helpers),
    .costumes = LIST(costumes),
    .dances = LIST(dances),
};

// Frees the text too.
static void expect_text(backstage_Text text, const char *expected) {
  assert(text.size == strlen(expected) && memcmp(text.data, expected, text.size) == 0);
  backstage_drop_Text(&text);
}

static backstage_Show new_show(const backstage_Recital *from) {
  backstage_ShowOrBadRecital made = backstage_Show_new(from);
  assert(made.kind == backstage_ShowOrBadRecital_ok);
  return made.ok;
}

static void report(backstage_Show *show, uint32_t now, backstage_Report news) {
  assert(backstage_Show_report(show, now, &news).kind == backstage_NothingOrRefusal_ok);
}

static void decide(backstage_Show *show, uint32_t now, backstage_Decision decision) {
  assert(backstage_Show_decide(show, now, &decision).kind == backstage_NothingOrRefusal_ok);
}

static void expect_refusal(backstage_NothingOrRefusal result, const char *expected) {
  assert(result.kind == backstage_NothingOrRefusal_failed);
  expect_text(backstage_explain_refusal(&result.failed), expected);
}

static void test_a_bad_recital_is_explained(void) {
  backstage_Recital unstaffed = recital;
  unstaffed.helpers.size = 0;
  backstage_ShowOrBadRecital made = backstage_Show_new(&unstaffed);
  assert(made.kind == backstage_ShowOrBadRecital_failed);
  expect_text(backstage_explain_bad_recital(&made.failed),
              "costume 0 needs a helper, and there are none");
}

static void test_refusals_are_explained(void) {
  backstage_Show show = new_show(&recital);
  report(&show, UINT32_MAX, tick);
  expect_refusal(backstage_Show_report(&show, 0, &tick),
                 "the clock has already reached 4294967295");
  expect_refusal(backstage_Show_report(&show, UINT32_MAX, &REPORT(went_missing, INT64_MIN)),
                 "there's no dancer -9223372036854775808");
  expect_refusal(backstage_Show_decide(&show, UINT32_MAX, &DECISION(swap, {SWANS, SOLO})),
                 "dance 0 is pinned");
  backstage_drop_Show(&show);
}

static void test_a_show_outlives_the_callers_recital(void) {
  backstage_Recital borrowed = recital;
  borrowed.dances.data = memcpy(malloc(sizeof dances), dances, sizeof dances);
  backstage_Show show = new_show(&borrowed);
  memset(borrowed.dances.data, 0xff, sizeof dances);
  free(borrowed.dances.data);

  backstage_Forecast forecast = backstage_Show_forecast(&show);
  assert(forecast.stuck.is_some && forecast.stuck.value.dancer == AVA);
  backstage_drop_Forecast(&forecast);
  backstage_drop_Show(&show);
}

static void test_a_swap_is_proposed_and_approved(uint32_t now) {
  backstage_Show show = new_show(&recital);
  report(&show, now, REPORT(checked_in, {AVA, {true, TUTU}}));
  report(&show, now, REPORT(checked_in, {BEA, {true, TAILS}}));
  decide(&show, now, go);

  backstage_ProposalOrNone proposal = backstage_Show_proposal(&show);
  assert(proposal.is_some && proposal.value.trouble.cause.changing == 60);
  decide(&show, now, backstage_approval(&proposal.value.remedy));

  backstage_IntList order = backstage_Show_running_order(&show);
  assert(order.size == 3 && order.data[1] == SOLO && order.data[2] == TAP);
  backstage_drop_IntList(&order);
  backstage_drop_Show(&show);
}

static void test_a_late_child_is_waited_for_until_the_deadline(void) {
  backstage_Show show = new_show(&recital);
  report(&show, 0, REPORT(helper_checked_in, 0));
  report(&show, 0, REPORT(expected, {AVA, 120}));
  report(&show, 0, REPORT(expected, {BEA, UINT32_MAX}));
  decide(&show, 0, go);
  expect_refusal(backstage_Show_decide(&show, 0, &DECISION(swap, {TAP, SOLO})),
                 "dancer 1 wouldn't arrive in time");

  backstage_ProposalOrNone proposal = backstage_Show_proposal(&show);
  assert(proposal.is_some && proposal.value.trouble.cause.kind == backstage_Cause_late);
  assert(proposal.value.trouble.cause.late == 210);

  report(&show, 120, tick);
  proposal = backstage_Show_proposal(&show);
  assert(proposal.is_some && proposal.value.remedy.kind == backstage_Remedy_cut);
  decide(&show, 120, backstage_approval(&proposal.value.remedy));
  expect_refusal(backstage_Show_decide(&show, 120, &DECISION(excuse_from, {AVA, SWANS})),
                 "dance 0 isn't still to come");
  backstage_drop_Show(&show);
}

static void test_cut_dances_are_restored(void) {
  backstage_Show show = new_show(&recital);
  decide(&show, 0, DECISION(cut, SWANS));
  decide(&show, 0, DECISION(cut, SOLO));
  expect_refusal(backstage_Show_decide(&show, 0, &DECISION(restore, {.dance = INT64_MAX})),
                 "there's no dance 9223372036854775807");
  expect_refusal(backstage_Show_decide(&show, 0, &DECISION(restore, {SOLO, {true, SWANS}})),
                 "dance 0 isn't still to come");
  decide(&show, 0, DECISION(restore, {.dance = SWANS}));
  decide(&show, 0, DECISION(restore, {.dance = SOLO, .ahead_of = {true, TAP}}));

  backstage_IntList order = backstage_Show_running_order(&show);
  assert(order.size == 3);
  assert(order.data[0] == SOLO && order.data[1] == TAP && order.data[2] == SWANS);
  backstage_drop_IntList(&order);
  backstage_drop_Show(&show);
}

enum { BIG_DANCERS = 400, BIG_HELPERS = 20, BIG_DANCES = 100, BIG_CAST = 20 };

// Each child is in five numbers, and needs a helper and a new costume for each. Each fifth of the
// show has everyone once, shuffled, so there are tight changes where two fifths meet.
static backstage_Show new_big_show(void) {
  static backstage_Dancer children[BIG_DANCERS];
  static backstage_Helper parents[BIG_HELPERS];
  static backstage_Costume wardrobe[BIG_DANCES];
  static backstage_Dance numbers[BIG_DANCES];
  static backstage_Role casts[BIG_DANCES][BIG_CAST];
  const int strides[] = {1, 7, 33, 3, 101};

  for (int i = 0; i < BIG_DANCERS; i++) children[i].min_change = 180;
  for (int dance = 0; dance < BIG_DANCES; dance++) {
    for (int i = 0; i < BIG_CAST; i++) {
      int slot = dance * BIG_CAST + i;
      casts[dance][i] = (backstage_Role){slot * strides[slot / BIG_DANCERS] % BIG_DANCERS, dance};
    }
    wardrobe[dance] = (backstage_Costume){.dressing_time = 60 + dance % 60, .needs_helper = true};
    numbers[dance] = (backstage_Dance){.length = 120 + dance % 7 * 10, .cast = LIST(casts[dance])};
  }

  backstage_Recital big = {LIST(children), LIST(parents), LIST(wardrobe), LIST(numbers)};
  return new_show(&big);
}

static void report_what_is_due(backstage_Show *show, uint32_t now) {
  report(show, now, tick);
  backstage_CallList calls = backstage_Show_calls(show);
  for (size_t i = 0; i < calls.size; i++) {
    backstage_Call call = calls.data[i];
    if (call.task.kind == backstage_Task_dress && call.task.dress.due <= now) {
      report(show, now, REPORT(change_finished, {call.dancer, call.task.dress.costume}));
    }
  }
  backstage_drop_CallList(&calls);

  backstage_Activity on = backstage_Show_stage(show).activity;
  if (on.kind == backstage_Activity_dance && on.dance.due <= now) {
    report(show, now, REPORT(dance_ended, on.dance.dance));
  }
}

// Returns the time at which it ends.
static uint32_t run_big_show(bool approves_swaps) {
  const uint32_t curtain = 30 * 60, midnight = 8 * 60 * 60;
  backstage_Show show = new_big_show();
  for (int i = 0; i < BIG_DANCERS; i++) report(&show, 0, REPORT(checked_in, {.dancer = i}));
  for (int i = 0; i < BIG_HELPERS; i++) report(&show, 0, REPORT(helper_checked_in, i));

  uint32_t now = 0;
  for (; !backstage_Show_stage(&show).is_over; now += 10) {
    assert(now < midnight);
    if (now == curtain) decide(&show, now, go);
    report_what_is_due(&show, now);

    backstage_ProposalOrNone proposal = backstage_Show_proposal(&show);
    if (approves_swaps && proposal.is_some && proposal.value.remedy.kind == backstage_Remedy_swap) {
      decide(&show, now, backstage_approval(&proposal.value.remedy));
    }
  }

  assert(backstage_Show_stage(&show).next_position == BIG_DANCES);
  backstage_drop_Show(&show);
  return now;
}

static void test_swaps_shorten_a_big_show(void) {
  assert(run_big_show(true) < run_big_show(false));
}

int main(void) {
  test_a_bad_recital_is_explained();
  test_refusals_are_explained();
  test_a_show_outlives_the_callers_recital();
  test_a_swap_is_proposed_and_approved(0);
  test_a_swap_is_proposed_and_approved(UINT32_MAX);
  test_a_late_child_is_waited_for_until_the_deadline();
  test_cut_dances_are_restored();
  test_swaps_shorten_a_big_show();
}
