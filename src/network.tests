import random
import ./syncs { draw_closed_sync, drawn_points, survey_with }

test "the network has a survey's points and causes, whatever was tried before" (seed: u64) {
  var rng = random.new(seed)
  (site, offered) = draw_closed_sync(edit rng)
  var trials = Network.new(site.shelf, site.current, offered)
  var choice = offered.map(_ => Status.undecided)
  var before = copy site.current
  for _ in 0..20 {
    for _ in 0..=rng.below(2) { choice[rng.below(choice.size)] = Status.all[rng.below(3)] }
    lost = trials.suppose(choice).map(point => trials.name(point))
    after = survey_with(
      site,
      offered.filter(each_book => offered.find(each_book) is some(at) and choice[at] == :taken),
    )
    for point in 0..trials.mentions.size {
      name = trials.name(point)
      expect trials.is_resolved(point) == (after.position(name) is not none)
      if not trials.is_resolved(point) { expect trials.cause(point) == after.cause(name) }
    }

    expect lost.sorted() == drawn_points.filter(point => {
      before.position(point) is not none and after.position(point) is none
    })

    before = after
  }
}
