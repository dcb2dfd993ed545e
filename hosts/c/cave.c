// A small cave scene, played by a script in place of a player. It prints what happens, and if it's
// given a file name it also draws the scene there as an SVG storyboard.
//
// A climber swings under a ledge, and the rope catches and comes free. Then a stone ram slides out
// and pushes the rope aside, and the climber works the winch until its flint tip saws through. The
// frayed end is trimmed and lowered to the climber, who ties on, is hauled up a way, and lets go.
#include <math.h>
#include <stdio.h>
#include <stdlib.h>
#include "rope.h"

#define COUNT(array) (sizeof array / sizeof *array)
#define LIST(array) {array, COUNT(array), 0}

// ---- The level, in millimeters with y up ----

enum { ROOF, LEDGE, RAM, FLOOR };
static const char *const solid_names[] = {"roof", "ledge", "ram", "floor"};

static rope_Vertex roof[] = {
  {-5000, 700, 0}, {-5000, -300, 0}, {-3300, 100, 0}, {-2600, -500, 0}, {-2100, 150, 0}, {0, 60, 0},
  {1900, 200, 0}, {3100, -100, 0}, {5000, 100, 0}, {5000, 700, 0},
};
static rope_Vertex ledge[] = {
  {-5000, -1700, 0}, {-1500, -2000, 0}, {-700, -2300, 0}, {-650, -2600, 0}, {-1100, -2800, 0}, {-5000, -2600, 0},
};
static rope_Vertex ram[] = {{0, 0, 15}, {700, 220, 0}, {6000, 220, 0}, {6000, -220, 0}, {1100, -220, 0}};
static rope_Vertex cave_floor[] = {
  {-5000, -7500, 0}, {5000, -7500, 0}, {5000, -6200, 0}, {2500, -6800, 0}, {-1500, -6900, 0}, {-5000, -6300, 0},
};

static rope_Polygon level[] = {
  [ROOF] = {.vertices = LIST(roof), .friction = 0.5},
  [LEDGE] = {.vertices = LIST(ledge), .friction = 0.3},
  [RAM] = {.origin = {2000, -1000}, .vertices = LIST(ram), .friction = 0.3},
  [FLOOR] = {.vertices = LIST(cave_floor), .friction = 0.8},
};

static const rope_Setup setup = {
  .scenery = LIST(level),
  .gravity = {0, -9810},
  .cord = {.stiffness = 20000, .damping = 0.04, .strength = 20000, .toughness = 2000},
  .length = 20000,
  .paid_out = 5000,
  .winch = {.mass = 1, .radius = 60, .control = {.kind = rope_Control_steer}},
  .load = {.position = {4000, -3000}, .mass = 80, .radius = 250, .drag = 0.15},
};

// ---- The controls ----

enum { FRAME_MS = 20, LAST_MS = 30000 };

static void drive_ram(rope_Rope *rope, double speed) {
  if (rope_Rope_drive(rope, RAM, &(rope_Drive){.velocity = {speed, 0}}).kind != rope_NothingOrBadDrive_ok) abort();
}

static void run_winch(rope_Rope *rope, double speed) {
  rope_Rope_run_winch(rope, &(rope_WinchCommand){.speed = speed, .max_pull = 3000});
}

static void play(rope_Rope *rope, int ms) {
  if (ms == 7000 || ms == 10000) drive_ram(rope, ms == 7000 ? -800 : 0);
  if (ms >= 10000 && ms % 1000 == 0) run_winch(rope, ms % 2000 == 0 ? -500 : 500);
}

// Cuts off the first worn spot and all that's beyond it, which has to be off the winch by now.
static void trim(rope_Rope *rope, int ms) {
  rope_WornSpotList spots = rope_Rope_worn_spots(rope);
  int64_t lost = rope_Rope_lengths(rope).cut_off;
  if (spots.size == 0 || rope_Rope_cut(rope, spots.data[0].mark).kind != rope_NothingOrBadCut_ok) abort();
  printf("%5.2f s  %ld mm of frayed rope is trimmed off\n", ms / 1000.0, (long)(rope_Rope_lengths(rope).cut_off - lost));
  rope_drop_WornSpotList(&spots);
}

// Plays what follows the break, which was `since` milliseconds ago.
static void rescue(rope_Rope *rope, int ms, int since) {
  if (since == 0) run_winch(rope, 0);
  if (since == 3000 || since == 6000) drive_ram(rope, since == 3000 ? 800 : 0);
  if (since == 5000) run_winch(rope, 1500);
  if (since == 6000) trim(rope, ms);

  // The climber keeps grabbing for the end, and is refused until it's within reach.
  rope_PartingOrNone parting = rope_Rope_parting(rope);
  if (since > 6000 && parting.is_some && parting.value.cause == rope_Cause_broke) {
    rope_Body climber = rope_Rope_body(rope, rope_End_load);
    if (rope_Rope_tie_on(rope, &climber).kind == rope_NothingOrBadTie_ok) {
      printf("%5.2f s  the climber ties on again\n", ms / 1000.0);
      run_winch(rope, -800);
    }
  }

  if (since == 12000) {
    if (rope_Rope_let_go(rope).kind != rope_NothingOrBadLetGo_ok) abort();
    printf("%5.2f s  the climber lets go\n", ms / 1000.0);
  }
}

// ---- Drawing ----

enum { COLUMNS = 3, ROWS = 3, PANEL_WIDTH = 10000, PANEL_HEIGHT = 8200, GAP = 200 };

static void draw_scenery(FILE *svg, const rope_Rope *rope) {
  for (size_t i = 0; i < COUNT(level); i++) {
    rope_Pose pose = rope_Rope_solid(rope, i).value.pose;
    fprintf(svg, "<polygon fill='%s' points='", i == RAM ? "#7d8da1" : "#5a4c43");
    for (size_t v = 0; v < level[i].vertices.size; v++) {
      rope_Vertex at = level[i].vertices.data[v];
      double x = pose.origin.x + at.x * cos(pose.angle) - at.y * sin(pose.angle);
      double y = pose.origin.y + at.x * sin(pose.angle) + at.y * cos(pose.angle);
      fprintf(svg, "%.0f,%.0f ", fmin(x, PANEL_WIDTH / 2), -y);
    }
    fputs("'/>\n", svg);
  }
}

// Colors each worn spot that's within a span.
static void draw_wear(FILE *svg, rope_WornSpotList spots, rope_PathPoint from, rope_PathPoint to) {
  for (size_t i = 0; i < spots.size; i++) {
    double share = (spots.data[i].mark + rope_spot_length / 2 - from.mark) / (to.mark - from.mark);
    if (!(share >= 0 && share <= 1)) continue;
    fprintf(svg, "<circle cx='%.0f' cy='%.0f' r='%.0f' fill='#ff4d3d'/>\n", from.at.x + (to.at.x - from.at.x) * share,
            -(from.at.y + (to.at.y - from.at.y) * share), 20 + 60 * spots.data[i].wear);
  }
}

static void draw_end(FILE *svg, const rope_Rope *rope, rope_End end) {
  rope_PathPointList path = rope_Rope_path(rope, end);
  rope_WornSpotList spots = rope_Rope_worn_spots(rope);
  for (size_t i = 1; i < path.size; i++) {
    rope_PathPoint from = path.data[i - 1], to = path.data[i];
    fprintf(svg, "<path d='M%ld %ld L%ld %ld' stroke='#f2c14e' stroke-width='45'/>\n", (long)from.at.x,
            (long)-from.at.y, (long)to.at.x, (long)-to.at.y);
    draw_wear(svg, spots, from, to);
  }
  rope_drop_WornSpotList(&spots);
  rope_drop_PathPointList(&path);

  rope_Body body = rope_Rope_body(rope, end);
  fprintf(svg, "<circle cx='%.0f' cy='%.0f' r='%.0f' fill='#5fd0c5'/>\n", body.position.x, -body.position.y, body.radius);
}

static void draw_panel(FILE *svg, const rope_Rope *rope, int panel, int ms) {
  fprintf(svg, "<g transform='translate(%d %d)'>\n", panel % COLUMNS * (PANEL_WIDTH + GAP) + PANEL_WIDTH / 2,
          panel / COLUMNS * (PANEL_HEIGHT + GAP) + 700);
  fprintf(svg, "<rect x='%d' y='-700' width='%d' height='%d' fill='#17151c'/>\n", -PANEL_WIDTH / 2, PANEL_WIDTH, PANEL_HEIGHT);
  draw_scenery(svg, rope);
  draw_end(svg, rope, rope_End_winch);
  draw_end(svg, rope, rope_End_load);
  fprintf(svg, "<text x='-4800' y='7300' font-size='450' fill='#eeeeee'>%.1f s</text></g>\n", ms / 1000.0);
}

// ---- The game's loop ----

// Says when the rope catches on a solid or comes off it. Bit i of `touching` is for solid i.
static unsigned report_bends(const rope_Rope *rope, unsigned was_touching, int ms) {
  unsigned touching = 0;
  rope_PathPointList path = rope_Rope_path(rope, rope_End_load);
  for (size_t i = 0; i < path.size; i++) {
    if (path.data[i].corner.is_some) touching |= 1u << path.data[i].corner.value.solid;
  }
  rope_drop_PathPointList(&path);

  for (size_t i = 0; i < COUNT(level); i++) {
    if (!((touching ^ was_touching) >> i & 1)) continue;
    printf("%5.2f s  the rope %s the %s\n", ms / 1000.0, touching >> i & 1 ? "catches on" : "comes free of", solid_names[i]);
  }
  return touching;
}

int main(int argc, char **argv) {
  rope_RopeOrBadSetup made = rope_Rope_new(&setup);
  if (made.kind == rope_RopeOrBadSetup_failed) {
    fprintf(stderr, "The level was refused, for reason %d.\n", made.failed.kind);
    return 1;
  }
  rope_Rope *rope = &made.ok;

  FILE *svg = argc > 1 ? fopen(argv[1], "w") : NULL;
  if (argc > 1 && !svg) {
    perror(argv[1]);
    return 1;
  }
  if (svg) {
    int width = COLUMNS * (PANEL_WIDTH + GAP) - GAP, height = ROWS * (PANEL_HEIGHT + GAP) - GAP;
    fprintf(svg, "<svg xmlns='http://www.w3.org/2000/svg' width='%d' height='%d' viewBox='0 0 %d %d'>\n", width / 20,
            height / 20, width, height);
  }

  // The last five pictures are timed from the break.
  static const int after_break[] = {400, 3000, 7500, 11000, 12500};
  int pictures[COLUMNS * ROWS] = {200, 2000, 4000, 15000, LAST_MS}, panel = 0, broke_ms = 0;
  unsigned touching = 0;
  for (int ms = 0; panel < COLUMNS * ROWS;) {
    if (broke_ms) rescue(rope, ms, ms - broke_ms);
    else play(rope, ms);
    rope_PartingOrNone parting = rope_Rope_step(rope, FRAME_MS);
    ms += FRAME_MS;

    if (parting.is_some) {
      rope_Rupture rupture = parting.value.rupture;
      printf("%5.2f s  the rope parts under %.0f N, %.0f%% sawn through\n", parting.value.millisecond / 1000.0,
             rupture.tension, 100 * rupture.wear);
      broke_ms = ms;
      touching = 0;
      for (size_t i = 0; i < COUNT(after_break); i++) pictures[4 + i] = ms + after_break[i];
    }
    if (!rope_Rope_parting(rope).is_some) touching = report_bends(rope, touching, ms);
    if (ms < pictures[panel]) continue;
    if (svg) draw_panel(svg, rope, panel, ms);
    panel++;
  }

  rope_Lengths lengths = rope_Rope_lengths(rope);
  printf("%ld mm on the winch + %ld paid out + %ld cut off = %ld\n", (long)lengths.on_winch, (long)lengths.paid_out,
         (long)lengths.cut_off, (long)(lengths.on_winch + lengths.paid_out + lengths.cut_off));
  rope_drop_Rope(rope);

  if (svg && (fputs("</svg>\n", svg) < 0 || fclose(svg) != 0)) {
    perror(argv[1]);
    return 1;
  }
}
