import random
import ./syncs { draw_held_sync, first_lost, survey_with }

test "each loss is foreseen as a survey would find it, unless it takes coordinates to see" (
  seed: u64,
) {
  var rng = random.new(seed)
  for _ in 0..10 {
    (site, offered, _) = draw_held_sync(edit rng)
    foreseen = foresee(site.shelf, site.current, offered)
    for each_book in offered {
      alone = survey_with(site, [each_book])
      lost = first_lost(site, site.current.points(), alone)
      if foreseen.get(each_book.name) is some(objection) {
        expect lost is some(point) and objection == :unresolves(point, alone.cause(point))
      } else if lost is some(point) {
        cause = alone.cause(point)
        expect cause.fault is :misfire(_)
          and not (alone.setup(cause.point) is [one, other] and one == other)
      }
    }
  }
}
