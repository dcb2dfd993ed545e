part of sweep

// The search's reach takes in every corner that could meet the span, wherever that corner ends up.
proof fn is_in_reach(slide: Slide, a: Site, b: Site, corner: Size, reach: Int) {
  require corner < slide.corners.size, slide.could_meet(a, b, slide.before(corner))
  require threading.is_bounded(slide.shift, slide.corners), slide.distance >= slide.shift.distance
  require reach >= 3 * slide.distance

  spec goal = slide.corners[corner].at

  claim Bounds { low: goal, high: goal }.touches(a.at, b.at, reach)

  site = slide.before(corner)
  unfold slide.could_meet(a, b, site)
  prove site.at.steps_to(goal) <= slide.distance
  (gap_x, gap_y) = if slide.axis is :x { (2 * slide.distance, 0) } else { (0, 2 * slide.distance) }
  prove grid.overlap(a.at.x, b.at.x, site.at.x - gap_x, site.at.x + gap_x)
  prove grid.overlap(a.at.y, b.at.y, site.at.y - gap_y, site.at.y + gap_y)
  box_tree.wide_box_touches(
    Bounds { low: goal, high: goal },
    a.at,
    b.at,
    site.at,
    gap_x,
    gap_y,
    reach,
  )
}
