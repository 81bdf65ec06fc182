// Why no balloon that's placed is on a point that plainly has no room for it.
import ../draft { Draft, WholeJob }
import ../geometry { Length, Oval, Point }
import ../pin { are_met, is_plainly_blocked }
import ../plan { BrokenJob, Plan }
import ../scene { Region }
import ../separation { are_disjoint }
import ../wrap { spans_first_word }
import ./points { no_protected_point_is_covered }

proof fn placed_balloon_has_room(draft: Draft, job: WholeJob, index: Size, word_width: Length) {
  require draft.answers(job), index < draft.outlines.size
  require job.speeches[index].words.size > 0, word_width <= job.speeches[index].words[0].width
  claim not is_plainly_blocked(
    draft.outlines[index].oval.center,
    word_width,
    job.panel,
    job.lettering,
  )

  oval = draft.outlines[index].oval
  spans_first_word(draft.shapes[index], job.speeches[index].words, job.lettering)
  prove job.panel.frame.inset(job.lettering.gap) is some(room) and room.encloses(:oval(oval))
  (across, down) = (word_width / 2, job.lettering.line_height / 2)
  Point { x, y } = oval.center
  prove every region in job.panel.keep_clear {
    not region.holds(Point(x - across, y))
      and not region.holds(Point(x + across, y))
      and not region.holds(Point(x, y - down))
      and not region.holds(Point(x, y + down))
      and not region.holds(oval.center)
  } by {
    // Each of these points is on one of the oval's axes, so the balloon would cover it.
    axes_are_clear(oval, region, Point(x - across, y))
    axes_are_clear(oval, region, Point(x + across, y))
    axes_are_clear(oval, region, Point(x, y - down))
    axes_are_clear(oval, region, Point(x, y + down))
    axes_are_clear(oval, region, oval.center)
  }
}

pub proof fn met_pins_are_not_blocked(draft: Draft, free: WholeJob, job: WholeJob) {
  require draft.answers(free), job.is_sound()
  require identical(free, WholeJob { ..job, pinned_at: free.pinned_at })
  claim if are_met(job.pinned_at, draft.outlines) { not job.has_blocked_pin() }

  prove every i, outline in draft.outlines {
    if job.speeches[i].words.first() is some(word) {
      not is_plainly_blocked(outline.oval.center, word.width, job.panel, job.lettering)
    }
  } by {
    if job.speeches[i].words.first() is some(word) {
      placed_balloon_has_room(draft, free, i, word.width)
    }
  }
}

pub proof fn pins_that_are_met_have_room(plan: Plan, free: BrokenJob, job: BrokenJob) {
  require plan.answers(free),
    job.is_sound(),
    identical(free, BrokenJob { ..job, pinned_at: free.pinned_at })
  claim if job.is_met_by(plan) { not job.has_blocked_pin() }

  prove every i, piece in plan.script.pieces {
    if piece.start == 0 {
      not is_plainly_blocked(
        plan.draft.outlines[i].oval.center,
        job.passages[piece.speech].words[0].width,
        job.panel,
        job.lettering,
      )
    }
  } by {
    if piece.start == 0 {
      width = job.passages[piece.speech].words[0].width
      placed_balloon_has_room(plan.draft, plan.script.as_job(job), i, width)
    }
  }
}

proof fn axes_are_clear(oval: Oval, region: Region, point: Point) {
  require are_disjoint(:oval(oval), region.shape())
  require (point.y == oval.center.y and oval.left() <= point.x <= oval.right())
    or (point.x == oval.center.x and oval.top() <= point.y <= oval.bottom())
  claim not region.holds(point)

  prove oval.holds(point)

  if region.holds(point) { no_protected_point_is_covered(oval, region, point) }
}
