import random
import /test/helpers/random_scenes { any_scene, random_passage }
import /test/helpers/samples { face, lettering, mark, panel_of, rect }
import ./geometry { Point }
import ./passage { Breaking }
import ./pin { no_pins }
import ./scene { Word }

// Returns whether a speech was given up without a search.
fn gives_up_rightly(seed: u64) -> Bool {
  var rng = random.new(seed)
  mouths = List.filled_by(3, _ => Point(rng.between(40, 220), rng.between(110, 220)))
  regions = mouths.map(mouth => face(mouth.x, mouth.y - 20))
    + [rect(rng.below(100), rng.between(70, 160), 260, 220)]
  panel = panel_of(260, 220, mouths, regions)
  passages = List.filled_by(2, speaker => random_passage(edit rng, speaker))
  breaking = Breaking { word_limit: rng.between(1, 14), mark }
  is_rightly_given_up(BrokenJob { panel, passages, pinned_at: no_pins(2), lettering, breaking })
}

fn is_rightly_given_up(job: BrokenJob) -> Bool {
  end = end_worth_searching(job)
  if end < job.passages.size {
    expect retry_first_word(choose_division(job), job).progress(job).started <= end
  }

  end < job.passages.size
}

test "a speech is only given up for want of a tail if a search wouldn't have placed it" {
  set_time_limit(120s)
  var given_up = 0
  for seed in 0..100 {
    if gives_up_rightly(u64(seed)) { given_up += 1 }
  }

  expect 10 < given_up < 90  // Both outcomes are common.
}

test "in a coarse unit, no speech is given up for want of a tail if a search would place it" {
  set_time_limit(120s)
  breaking = Breaking { word_limit: 25, mark: Word { text: "...", width: 3 } }
  var given_up = 0
  for seed in 0..10_000 {
    var rng = random.new(u64(seed))
    scene = any_scene(edit rng, 1)
    job = BrokenJob {
      panel: scene.panel,
      passages: scene.passages,
      pinned_at: no_pins(1),
      lettering: scene.lettering,
      breaking,
    }

    if is_rightly_given_up(job) { given_up += 1 }
  }

  expect given_up > 1000  // The rest test nothing.
}
