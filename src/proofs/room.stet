// Why no balloon that's placed is on a point that plainly has no room for it.
import ../geometry { Length, Oval, Point }
import ../pin { is_plainly_blocked }
import ../plan { BrokenJob, Plan }
import ../scene { Lettering, Panel, Region, Speech }
import ../search { Draft }
import ../separation { are_disjoint }
import ../wrap { spans_first_word }
import ./points { no_protected_point_is_covered }

pub proof fn placed_balloon_has_room(
  draft: Draft,
  speeches: [Speech],
  pinned_at: [Point?],
  panel: Panel,
  lettering: Lettering,
  index: Size,
  word_width: Length,
) {
  require draft.answers(speeches, pinned_at, panel, lettering), index < draft.outlines.size
  require speeches[index].words.size > 0, word_width <= speeches[index].words[0].width
  claim not is_plainly_blocked(draft.outlines[index].oval.center, word_width, panel, lettering)

  oval = draft.outlines[index].oval
  spans_first_word(draft.shapes[index], speeches[index].words, lettering)
  prove panel.frame.inset(lettering.gap) is some(room) and room.encloses(:oval(oval))
  (across, down) = (word_width / 2, lettering.line_height / 2)
  Point { x, y } = oval.center
  prove every region in panel.keep_clear {
    not region.holds(Point(x - across, y))
      and not region.holds(Point(x + across, y))
      and not region.holds(Point(x, y - down))
      and not region.holds(Point(x, y + down))
      and not region.holds(oval.center)
  } by {
    // Each of these points is on one of the oval's axes, so the balloon would cover it.
    axes_are_clear(oval, region, Point(x - across, y))
    axes_are_clear(oval, region, Point(x + across, y))
    axes_are_clear(oval, region, Point(x, y - down))
    axes_are_clear(oval, region, Point(x, y + down))
    axes_are_clear(oval, region, oval.center)
  }
}

pub proof fn pins_that_are_met_have_room(plan: Plan, free: BrokenJob, job: BrokenJob) {
  require plan.answers(free),
    job.is_sound(),
    identical(free, BrokenJob { ..job, pinned_at: free.pinned_at })
  claim if plan.is_on(job.pinned_at) { not job.has_blocked_pin() }

  prove every i, piece in plan.script.pieces {
    if piece.start == 0 {
      not is_plainly_blocked(
        plan.draft.outlines[i].oval.center,
        job.passages[piece.speech].words[0].width,
        job.panel,
        job.lettering,
      )
    }
  } by {
    if piece.start == 0 {
      width = job.passages[piece.speech].words[0].width
      placed_balloon_has_room(
        plan.draft, plan.script.speeches, plan.script.pinned_at, job.panel, job.lettering, i, width,
      )
    }
  }
}

proof fn axes_are_clear(oval: Oval, region: Region, point: Point) {
  require are_disjoint(:oval(oval), region.shape())
  require (point.y == oval.center.y and oval.left() <= point.x <= oval.right())
    or (point.x == oval.center.x and oval.top() <= point.y <= oval.bottom())
  claim not region.holds(point)

  prove oval.holds(point)

  if region.holds(point) { no_protected_point_is_covered(oval, region, point) }
}
