// A small backstage program. It runs a short recital on a pretend clock, with volunteers who finish
// each change on time and a stage manager who approves every proposal, and prints each new call.
// Dot is late, and Eve never comes.
#include "backstage.h"

#include <stdio.h>
#include <stdlib.h>
#include <string.h>

// A capacity of 0 says that the memory is ours.
#define TEXT(literal) {literal, sizeof literal - 1, 0}
#define LIST(array) {array, sizeof array / sizeof *array, 0}
// The arguments for "%.*s", since the library's text has no zero byte after it.
#define PRINTED(text) (int)(text).size, (text).data

enum { AVA, BEA, CAL, DOT, EVE, DANCER_COUNT };
enum { PAT };
enum { TUTU, TAILS, BEE };

static backstage_Dancer dancers[] = {
    {.name = TEXT("Ava"), .min_change = 90},
    {.name = TEXT("Bea"), .min_change = 90},
    {.name = TEXT("Cal"), .min_change = 60},
    {.name = TEXT("Dot"), .min_change = 180},
    {.name = TEXT("Eve"), .min_change = 60},
};
static backstage_Helper helpers[] = {{.name = TEXT("Pat")}};
static backstage_Costume costumes[] = {
    {.name = TEXT("tutu"), .station = TEXT("booth"), .dressing_time = 100, .needs_helper = true},
    {.name = TEXT("tails"), .station = TEXT("hall"), .dressing_time = 60},
    {.name = TEXT("bee suit"), .station = TEXT("booth"), .dressing_time = 45, .needs_helper = true},
};
static backstage_Role swans[] = {{AVA, TUTU}, {BEA, TUTU}};
static backstage_Role top_hats[] = {{AVA, TAILS}, {CAL, TAILS}};
static backstage_Role solo[] = {{BEA, TUTU}};
static backstage_Role bumblebee[] = {{DOT, BEE}};
static backstage_Role finale[] = {{AVA, TUTU}, {BEA, TUTU}, {CAL, TAILS}, {DOT, BEE}, {EVE, BEE}};
static backstage_Dance dances[] = {
    {.title = TEXT("Little Swans"), .length = 120, .cast = LIST(swans), .is_pinned = true},
    {.title = TEXT("Top Hats"), .length = 150, .cast = LIST(top_hats)},
    {.title = TEXT("Bea's Solo"), .length = 100, .cast = LIST(solo)},
    {.title = TEXT("Bumblebee"), .length = 110, .cast = LIST(bumblebee)},
    {.title = TEXT("Finale"), .length = 180, .cast = LIST(finale), .is_pinned = true},
};

static backstage_Show show;
static uint32_t now;

static void print_time(void) { printf("%2u:%02u  ", now / 60, now % 60); }

static void give_up(backstage_Text reason) {
  fprintf(stderr, "%.*s\n", PRINTED(reason));
  backstage_drop_Text(&reason);
  exit(1);
}

// Text that isn't UTF-8 stops the call with a panic, which would abort us outside backstage_TRY.
static backstage_Show new_show(const backstage_Recital *recital) {
  backstage_ShowOrBadRecital made = {0};
  backstage_TryStatus status = backstage_TRY(NULL, made = backstage_Show_new(recital));
  if (status != backstage_RETURNED) {
    const char *bad_text = "the recital's text must be UTF-8: check every name, title and station";
    fprintf(stderr, "%s\n", status == backstage_PANICKED ? bad_text : backstage_stopped());
    exit(1);
  }
  if (made.kind == backstage_ShowOrBadRecital_failed) {
    give_up(backstage_explain_bad_recital(&made.failed));
  }
  return made.ok;
}

static void check(backstage_NothingOrRefusal result) {
  if (result.kind == backstage_NothingOrRefusal_failed) {
    give_up(backstage_explain_refusal(&result.failed));
  }
}

static void report(backstage_Report news) { check(backstage_Show_report(&show, now, &news)); }

static void decide(backstage_Decision decision) {
  check(backstage_Show_decide(&show, now, &decision));
}

static void check_in(int64_t dancer) {
  report((backstage_Report){.kind = backstage_Report_checked_in, .checked_in = {.dancer = dancer}});
}

static void expect_child(int64_t dancer, uint32_t at) {
  report((backstage_Report){.kind = backstage_Report_expected, .expected = {dancer, at}});
  print_time();
  printf("** %.*s is expected at %u:%02u\n", PRINTED(dancers[dancer].name), at / 60, at % 60);
}

// Stands in for the volunteers, who report whatever is due.
static void play_volunteers(void) {
  backstage_CallList calls = backstage_Show_calls(&show);
  for (size_t i = 0; i < calls.size; i++) {
    const backstage_Call *call = &calls.data[i];
    if (call->task.kind == backstage_Task_dress && call->task.dress.due <= now) {
      backstage_Dressed done = {.dancer = call->dancer, .costume = call->task.dress.costume};
      report((backstage_Report){.kind = backstage_Report_change_finished, .change_finished = done});
    }
  }
  backstage_drop_CallList(&calls);

  backstage_Activity on = backstage_Show_stage(&show).activity;
  if (on.kind == backstage_Activity_dance && on.dance.due <= now) {
    report((backstage_Report){.kind = backstage_Report_dance_ended, .dance_ended = on.dance.dance});
  }
}

// Stands in for the stage manager, who says yes to everything.
static void play_stage_manager(void) {
  backstage_ProposalOrNone proposal = backstage_Show_proposal(&show);
  if (!proposal.is_some) return;

  backstage_Trouble trouble = proposal.value.trouble;
  backstage_Remedy remedy = proposal.value.remedy;
  print_time();
  printf("** %.*s won't be ready for %.*s: ", PRINTED(dancers[trouble.dancer].name),
         PRINTED(dances[trouble.dance].title));
  switch (remedy.kind) {
  case backstage_Remedy_swap:
    printf("swap %.*s with %.*s\n", PRINTED(dances[remedy.swap.postpone].title),
           PRINTED(dances[remedy.swap.bring_forward].title));
    break;
  case backstage_Remedy_announce:
    printf("announce for %u seconds\n", remedy.announce);
    break;
  case backstage_Remedy_excuse_from:
    printf("go on without %.*s\n", PRINTED(dancers[remedy.excuse_from.dancer].name));
    break;
  case backstage_Remedy_cut:
    printf("cut %.*s\n", PRINTED(dances[remedy.cut].title));
    break;
  }

  decide(backstage_approval(&remedy));
}

enum { LINE_SIZE = 160 };

static void describe(const backstage_Call *call, char line[LINE_SIZE]) {
  backstage_Text title = dances[call->dance].title;
  if (call->task.kind == backstage_Task_go_on) {
    snprintf(line, LINE_SIZE, "go on for %.*s", PRINTED(title));
  } else if (call->task.kind == backstage_Task_line_up) {
    snprintf(line, LINE_SIZE, "line up for %.*s", PRINTED(title));
  } else {
    const backstage_Change *change = &call->task.dress;
    const backstage_Costume *costume = &costumes[change->costume];
    backstage_Text helper = TEXT("no helper");
    if (change->helper.is_some) helper = helpers[change->helper.value].name;
    snprintf(line, LINE_SIZE, "put on %.*s in the %.*s, with %.*s", PRINTED(costume->name),
             PRINTED(costume->station), PRINTED(helper));
  }
}

// A real program would redraw its screens from the whole list.
static void print_new_calls(void) {
  static char shown[DANCER_COUNT][LINE_SIZE];
  char lines[DANCER_COUNT][LINE_SIZE] = {0};

  backstage_CallList calls = backstage_Show_calls(&show);
  for (size_t i = 0; i < calls.size; i++) {
    int64_t dancer = calls.data[i].dancer;
    describe(&calls.data[i], lines[dancer]);
    if (strcmp(lines[dancer], shown[dancer]) == 0) continue;
    print_time();
    printf("%.*s: %s\n", PRINTED(dancers[dancer].name), lines[dancer]);
  }
  backstage_drop_CallList(&calls);
  memcpy(shown, lines, sizeof shown);
}

int main(void) {
  backstage_Recital recital = {
      .dancers = LIST(dancers),
      .helpers = LIST(helpers),
      .costumes = LIST(costumes),
      .dances = LIST(dances),
  };
  show = new_show(&recital);

  report((backstage_Report){.kind = backstage_Report_helper_checked_in, .helper_checked_in = PAT});
  check_in(AVA);
  check_in(BEA);
  check_in(CAL);

  const uint32_t curtain = 4 * 60, phone_rings = 5 * 60, dot_arrives = 10 * 60;
  for (; !backstage_Show_stage(&show).is_over; now++) {
    report((backstage_Report){.kind = backstage_Report_tick});
    if (now == curtain) decide((backstage_Decision){.kind = backstage_Decision_go});
    if (now == phone_rings) expect_child(DOT, dot_arrives);
    if (now == dot_arrives) check_in(DOT);
    play_volunteers();
    if (now >= curtain) play_stage_manager();
    print_new_calls();
  }

  backstage_drop_Show(&show);
}
