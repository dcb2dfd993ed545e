// Tests the library as a game sees it, through its C header.
#include <math.h>
#include <stdio.h>
#include <stdlib.h>
#include "rope.h"

#define LIST(array) {array, sizeof array / sizeof *array, 0}
#define EXPECT(condition) \
  do { \
    if (!(condition)) { \
      printf("%s:%d: failed: %s\n", __FILE__, __LINE__, #condition); \
      exit(1); \
    } \
  } while (0)

// A ledge whose tip is 2.5 m below the anchor.
static rope_Vertex ledge_vertices[] = {{0, 0, 0}, {-900, 100, 0}, {-900, 0, 0}};
static rope_Polygon ledge[] = {{.origin = {0, -2500}, .vertices = LIST(ledge_vertices), .friction = 0.3}};

// A climber who's about to swing into the ledge.
static rope_Setup swing(void) {
  return (rope_Setup){
    .scenery = LIST(ledge),
    .gravity = {0, -9810},
    .cord = {.stiffness = 20000, .damping = 0.04, .strength = 20000, .toughness = 2000},
    .length = 30000,
    .paid_out = 4000,
    .winch = {.mass = 1, .radius = 50, .control = {.kind = rope_Control_steer}},
    .load = {.position = {2400, -3200}, .mass = 80, .radius = 200},
  };
}

static rope_Rope build(rope_Setup setup) {
  rope_RopeOrBadSetup made = rope_Rope_new(&setup);
  EXPECT(made.kind == rope_RopeOrBadSetup_ok);
  return made.ok;
}

static void test_a_swing_catches_and_comes_free(void) {
  rope_Rope rope = build(swing());
  rope_Rope_step(&rope, 1600);
  rope_PathPointList path = rope_Rope_path(&rope, rope_End_load);
  EXPECT(path.size == 3 && path.data[1].at.x == 0 && path.data[1].at.y == -2500);
  EXPECT(path.data[1].corner.is_some && path.data[1].corner.value.vertex == 0);
  EXPECT(!path.data[0].corner.is_some && path.data[0].tension > 0);
  rope_drop_PathPointList(&path);

  rope_Rope_step(&rope, 1400);
  path = rope_Rope_path(&rope, rope_End_load);
  EXPECT(path.size == 2 && rope_Rope_body(&rope, rope_End_load).position.x > 1000);
  rope_drop_PathPointList(&path);
  rope_drop_Rope(&rope);
}

static void test_the_winch_counts_whole_millimeters(void) {
  rope_Rope rope = build(swing());
  rope_Rope_run_winch(&rope, &(rope_WinchCommand){.speed = 250});
  rope_Rope_step(&rope, 2000);
  rope_Lengths lengths = rope_Rope_lengths(&rope);
  EXPECT(lengths.on_winch == 25500 && lengths.paid_out == 4500 && lengths.cut_off == 0);
  rope_drop_Rope(&rope);
}

static void test_a_solid_goes_where_it_is_driven(void) {
  rope_Rope rope = build(swing());
  rope_Drive away = {.velocity = {-1000, 0}, .spin = 0.5};
  EXPECT(rope_Rope_drive(&rope, 0, &away).kind == rope_NothingOrBadDrive_ok);
  EXPECT(rope_Rope_drive(&rope, 1, &away).failed == rope_BadDrive_no_such_solid);
  rope_Rope_step(&rope, 500);
  rope_SolidState solid = rope_Rope_solid(&rope, 0).value;
  EXPECT(fabs(solid.pose.origin.x + 500) < 1e-6 && fabs(solid.pose.angle - 0.25) < 1e-9);
  EXPECT(!solid.is_held && !rope_Rope_solid(&rope, -1).is_some);
  rope_drop_Rope(&rope);
}

static void test_a_sharp_ledge_saws_through(void) {
  rope_Vertex flint_vertices[] = {{0, 0, 5000}, {-900, 100, 0}, {-900, 0, 0}};
  rope_Polygon flint[] = {{.origin = {0, -2500}, .vertices = LIST(flint_vertices)}};
  rope_Setup setup = swing();
  setup.scenery = (rope_PolygonList)LIST(flint);
  rope_Rope rope = build(setup);

  rope_PartingOrNone parting = rope_Rope_step(&rope, 3000);
  EXPECT(parting.is_some && fabs(parting.value.rupture.position.y + 2500) < rope_spot_length);
  EXPECT(rope_Rope_parting(&rope).value.millisecond == parting.value.millisecond);
  rope_Lengths lengths = rope_Rope_lengths(&rope);
  EXPECT(lengths.on_winch == 26000 && lengths.paid_out + lengths.cut_off == 4000);

  rope_WornSpotList spots = rope_Rope_worn_spots(&rope);
  EXPECT(spots.size > 0 && llabs(spots.data[0].mark - parting.value.rupture.mark) < 200);
  rope_drop_WornSpotList(&spots);
  rope_drop_Rope(&rope);
}

static void test_letting_go_cutting_and_tying_on(void) {
  rope_Rope rope = build(swing());
  rope_Body load = rope_Rope_body(&rope, rope_End_load);
  EXPECT(rope_Rope_tie_on(&rope, &load).failed.kind == rope_BadTie_not_loose);
  EXPECT(rope_Rope_let_go(&rope).kind == rope_NothingOrBadLetGo_ok);
  EXPECT(rope_Rope_let_go(&rope).kind == rope_NothingOrBadLetGo_failed);
  rope_PathPointList path = rope_Rope_path(&rope, rope_End_load);
  EXPECT(path.size == 0);
  rope_drop_PathPointList(&path);

  EXPECT(rope_Rope_cut(&rope, 30000).failed == rope_BadCut_past_end);
  EXPECT(rope_Rope_cut(&rope, 29500).kind == rope_NothingOrBadCut_ok);
  EXPECT(rope_Rope_parting(&rope).value.cause == rope_Cause_let_go);

  EXPECT(rope_Rope_tie_on(&rope, &load).kind == rope_NothingOrBadTie_ok);
  rope_Lengths lengths = rope_Rope_lengths(&rope);
  EXPECT(lengths.on_winch == 25500 && lengths.paid_out == 4000 && lengths.cut_off == 500);
  EXPECT(!rope_Rope_parting(&rope).is_some);
  rope_drop_Rope(&rope);
}

static void test_placing_a_body(void) {
  rope_Rope rope = build(swing());
  rope_Vec2F64 in_ledge = {-500, -2480}, too_far = {0, 30001}, beside = {3000, -4001}, pace = {500, 0};
  EXPECT(rope_Rope_place(&rope, rope_End_load, &in_ledge, &pace).failed.kind == rope_BadPlace_no_room);
  rope_NothingOrBadPlace placed = rope_Rope_place(&rope, rope_End_load, &too_far, &pace);
  EXPECT(placed.failed.kind == rope_BadPlace_short_by && placed.failed.short_by == 1);

  EXPECT(rope_Rope_place(&rope, rope_End_load, &beside, &pace).kind == rope_NothingOrBadPlace_ok);
  rope_Body load = rope_Rope_body(&rope, rope_End_load);
  EXPECT(load.position.x == 3000 && load.position.y == -4001 && load.velocity.x == 500);
  EXPECT(rope_Rope_lengths(&rope).paid_out == 5001);
  rope_drop_Rope(&rope);
}

static void test_a_bad_setup_says_why(void) {
  rope_Setup setup = swing();
  setup.paid_out = 100;
  rope_RopeOrBadSetup made = rope_Rope_new(&setup);
  EXPECT(made.kind == rope_RopeOrBadSetup_failed);
  EXPECT(made.failed.kind == rope_BadSetup_too_short && made.failed.too_short == 4000);
}

static void test_a_number_out_of_range_stops_the_call(void) {
  rope_Setup setup = swing();
  rope_Heap heap = {0};
  rope_RopeOrBadSetup made;
  EXPECT(rope_try_Rope_new(&heap, &setup, &made) == rope_RETURNED);
  rope_Control control = {.kind = rope_Control_push, .push = {NAN, 0}};
  EXPECT(rope_try_Rope_control(&heap, &made.ok, rope_End_load, &control) != rope_RETURNED);
  rope_free_heap(&heap);
}

int main(void) {
  test_a_swing_catches_and_comes_free();
  test_the_winch_counts_whole_millimeters();
  test_a_solid_goes_where_it_is_driven();
  test_a_sharp_ledge_saws_through();
  test_letting_go_cutting_and_tying_on();
  test_placing_a_body();
  test_a_bad_setup_says_why();
  test_a_number_out_of_range_stops_the_call();
  puts("The C tests passed.");
}
