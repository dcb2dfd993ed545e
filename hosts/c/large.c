// Plays scenes that are far larger than a game's, and prints how long a 16 ms frame takes in each.
#include <math.h>
#include <stdio.h>
#include <stdlib.h>
#include <time.h>
#include "rope.h"

enum { FRAME_MS = 16, FRAMES = 120, MAX_SOLIDS = 25000, MAX_VERTICES = 100000, TURNS = 100 };

static rope_Polygon solids[MAX_SOLIDS];
static rope_Vertex vertices[MAX_VERTICES];
static rope_Point route[4 * TURNS + 1];

static rope_Setup empty_scene(void) {
  return (rope_Setup){
    .scenery = {solids, 0, 0},
    .gravity = {0, -9810},
    .cord = {.stiffness = 20000, .damping = 0.04, .strength = 20000, .toughness = 2000},
    .length = 100000000,
    .paid_out = 20000,
    .winch = {.mass = 1, .radius = 50, .control = {.kind = rope_Control_steer}},
    .load = {.position = {20000, 0}, .mass = 80, .radius = 200},
  };
}

// Adds a regular polygon. All of a scene's polygons have to have the same number of sides.
static void add_solid(rope_Setup *setup, int64_t x, int64_t y, double radius, size_t sides) {
  rope_Vertex *own = vertices + setup->scenery.size * sides;
  for (size_t i = 0; i < sides; i++) {
    own[i] = (rope_Vertex){llround(radius * cos(2 * M_PI * i / sides)), llround(radius * sin(2 * M_PI * i / sides)), 0.1};
  }
  solids[setup->scenery.size++] = (rope_Polygon){.origin = {x, y}, .vertices = {own, sides, 0}, .friction = 0.3};
}

static double milliseconds_since(clock_t start) { return 1000.0 * (clock() - start) / CLOCKS_PER_SEC; }

// Lets go, trims the end, ties a small body on there and cuts that off, and prints how long it took.
static void work_the_end(rope_Rope *rope) {
  clock_t start = clock();
  rope_Lengths lengths = rope_Rope_lengths(rope);
  int64_t end = lengths.on_winch + lengths.paid_out;
  if (rope_Rope_let_go(rope).kind != rope_NothingOrBadLetGo_ok) exit(1);
  if (rope_Rope_cut(rope, end - 1).kind != rope_NothingOrBadCut_ok) exit(1);

  rope_PathPointList path = rope_Rope_path(rope, rope_End_winch);
  rope_Point at = path.data[path.size - 1].at;
  rope_drop_PathPointList(&path);
  rope_Body hook = {.position = {at.x, at.y}, .mass = 1, .radius = rope_min_radius};
  rope_NothingOrBadTie tied = rope_Rope_tie_on(rope, &hook);
  if (tied.kind != rope_NothingOrBadTie_ok) exit(1);
  if (rope_Rope_cut(rope, end - lengths.paid_out / 2).kind != rope_NothingOrBadCut_ok) exit(1);
  printf("%-42s %7.1f ms to let go, trim, tie on and cut\n", "", milliseconds_since(start));
}

// Places the load where it is, then 1 m away and then at the winch, and prints how long each took.
static void place_the_load(rope_Setup setup) {
  rope_RopeOrBadSetup made = rope_Rope_new(&setup);
  if (made.kind != rope_RopeOrBadSetup_ok) exit(1);
  rope_Rope *rope = &made.ok;
  rope_Body load = rope_Rope_body(rope, rope_End_load);
  rope_Vec2F64 aside = {load.position.x - 600, load.position.y + 800};
  rope_Vec2F64 stops[] = {load.position, aside, rope_Rope_body(rope, rope_End_winch).position};
  printf("%-42s", "");
  for (size_t i = 0; i < sizeof stops / sizeof *stops; i++) {
    clock_t start = clock();
    bool is_placed = rope_Rope_place(rope, rope_End_load, &stops[i], &load.velocity).kind == rope_NothingOrBadPlace_ok;
    printf(" %7.3f ms to %s", milliseconds_since(start), is_placed ? "place" : "refuse");
    rope_Vec2F64 at = rope_Rope_body(rope, rope_End_load).position, wanted = is_placed ? stops[i] : load.position;
    if (at.x != wanted.x || at.y != wanted.y || (i == 0 && !is_placed)) exit(1);
    load.position = at;
  }
  puts("");
  rope_drop_Rope(rope);
}

// The first `spinning` solids turn while it plays. Returns the milliseconds that it took in all.
static double play(const char *name, rope_Setup setup, int spinning) {
  clock_t start = clock();
  rope_RopeOrBadSetup made = rope_Rope_new(&setup);
  if (made.kind != rope_RopeOrBadSetup_ok) exit(1);
  double setup_time = milliseconds_since(start);

  for (int i = 0; i < spinning; i++) {
    if (rope_Rope_drive(&made.ok, i, &(rope_Drive){.spin = 1}).kind != rope_NothingOrBadDrive_ok) exit(1);
  }
  rope_Rope_run_winch(&made.ok, &(rope_WinchCommand){.speed = -200, .max_pull = 2000});

  start = clock();
  for (int frame = 0; frame < FRAMES; frame++) rope_Rope_step(&made.ok, FRAME_MS);
  double frame_time = milliseconds_since(start) / FRAMES;

  rope_PathPointList path = rope_Rope_path(&made.ok, rope_End_load);
  printf("%-42s %7.1f ms to set up, %6.3f ms a frame, %zu bends\n", name, setup_time, frame_time, path.size - 2);
  work_the_end(&made.ok);
  rope_Lengths lengths = rope_Rope_lengths(&made.ok);
  if (lengths.on_winch + lengths.paid_out + lengths.cut_off != setup.length) exit(1);
  rope_drop_PathPointList(&path);
  rope_drop_Rope(&made.ok);
  place_the_load(setup);
  return setup_time + frame_time * FRAMES;
}

static rope_Point peg_origin(int i) { return (rope_Point){1000 + i % 100 * 1500, -1000 - i / 100 * 1500}; }

// Rows of pegs, which the rope falls across.
static rope_Setup pegs(int count) {
  rope_Setup setup = empty_scene();
  for (int i = 0; i < count; i++) add_solid(&setup, peg_origin(i).x, peg_origin(i).y, 200, 4);
  return setup;
}

// The rope lies over the top of a great wheel.
static rope_Setup wheel(void) {
  rope_Setup setup = empty_scene();
  add_solid(&setup, 10000, -999500, 1000000, MAX_VERTICES);
  setup.winch.position.x = -20000;
  setup.load.position.x = 40000;
  setup.load.position.y = setup.winch.position.y = 300;
  route[0] = (rope_Point){10000, 2000};
  setup.route = (rope_PointList){route, 1, 0};
  setup.paid_out = 60100;
  return setup;
}

static rope_Setup wound_post(void) {
  rope_Setup setup = empty_scene();
  add_solid(&setup, 2000, 0, 200, 4);
  rope_Point lap[] = {{1500, 500}, {2500, 500}, {2500, -500}, {1500, -500}};
  for (int i = 0; i < 4 * TURNS - 1; i++) route[i] = lap[i % 4];
  setup.route = (rope_PointList){route, 4 * TURNS - 1, 0};
  setup.load.position = (rope_Vec2F64){2300, -3000};
  setup.paid_out = 5000 + 1132 * TURNS - 500;
  return setup;
}

static rope_Setup longest_rope(void) {
  rope_Setup setup = pegs(MAX_SOLIDS);
  setup.load.position.x = setup.paid_out = setup.length;
  return setup;
}

// The rope falls through the middle of the pegs, which may be listed in any order.
static rope_Setup among_pegs(void) {
  rope_Setup setup = pegs(MAX_SOLIDS);
  setup.winch.position = (rope_Vec2F64){60000, -180000};
  setup.load.position = (rope_Vec2F64){80000, -180000};
  return setup;
}

static void swap_solids(int a, int b) {
  rope_Polygon first = solids[a];
  solids[a] = solids[b];
  solids[b] = first;
}

static void expect_about_as_fast(double time, double usual) {
  if (time <= 5 * usual + 200) return;
  printf("That took %.0f ms, where the same pegs in rows took %.0f ms.\n", time, usual);
  exit(1);
}

static void play_in_other_orders(void) {
  double usual = play("25,000 pegs, listed in rows", among_pegs(), 0);

  // A level might be listed by columns, by the kind of rock, or as its author happened to add them.
  struct { const char *name; int stride; } orders[] = {
    {"25,000 pegs, listed in columns", 100},
    {"25,000 pegs, listed here and there", 7919},
    {"25,000 pegs, shuffled", 0},
  };
  for (size_t order = 0; order < sizeof orders / sizeof *orders; order++) {
    rope_Setup setup = among_pegs();
    for (int i = 0, stride = orders[order].stride; i < MAX_SOLIDS; i++) {
      if (stride == 0) swap_solids(i, rand() % (i + 1));
      else solids[i].origin = peg_origin(i < MAX_SOLIDS - 1 ? i * stride % (MAX_SOLIDS - 1) : i);
    }
    expect_about_as_fast(play(orders[order].name, setup, 0), usual);
  }
}

int main(void) {
  play("200 pegs, 10 of them turning", pegs(200), 10);
  play("25,000 pegs, 200 of them turning", pegs(MAX_SOLIDS), 200);
  play("a wheel with 100,000 corners", wheel(), 0);
  play("100 turns around a post", wound_post(), 0);
  play("100 km of rope over 25,000 pegs", longest_rope(), 0);
  play_in_other_orders();
}
