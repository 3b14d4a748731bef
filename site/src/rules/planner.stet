// Decides where to divide a stretch of chalk among the objects on offer. It only proposes, and the
// yard checks each job before the crane may lift anything.
import ./chalk { Line, Stretch }
import ./fit { Fit, Tolerance, best_fit }
import ./holdout { Holdout }
import ./scrap { Scrap }

// Costs are counted in steps of chalk left bare. Each piece costs a little, so that one wrench
// beats a row of nuts. So does each hole, so that a nut is worth fetching when it would close one.
const piece_cost = 2.0
const hole_cost = 3.0
const cost_per_unit_strayed = 0.1

pub data Offer { id: Int, scrap: Scrap }

// The crane is to put the object with this id there.
pub data Job { key id: Int, fit: Fit }

// The job is for an object on offer, which is close to a part of the gap at this tolerance.
pub spec fn Job.suits(
  self,
  line: Line,
  gap: Stretch,
  offers: [Offer],
  tolerance: Tolerance,
) -> Bool {
  @fit.tolerance == tolerance
    and @fit.stretch.is_within(gap)
    and any offer in offers { offer.id == @id and @fit.is_close(offer.scrap, line) }
}

pub spec fn names_each_once(jobs: [Job]) -> Bool {
  every later in 0..jobs.size {
    every earlier in 0..later { jobs[earlier].id != jobs[later].id }
  }
}

// Each job ends before the next begins, and none goes past this point.
spec fn are_in_order(jobs: [Job], up_to: Int) -> Bool {
  every later, job in jobs {
    job.fit.stretch.to <= up_to
      and every earlier in 0..later { jobs[earlier].fit.stretch.to <= job.fit.stretch.from }
  }
}

// One way to deal with a gap, from its start up to some point.
data Route { cost: F64, jobs: List<Job> = [] }

// The cheapest routes to a point, which differ in whether bare chalk would open a new hole there.
data Routes { by_metal: Route, by_chalk: Route }

const no_route = Route { cost: F64.infinity() }

fn Routes.best(self) -> read Route {
  if @by_metal.cost <= @by_chalk.cost { @by_metal } else { @by_chalk }
}

// Searches for the cheapest route along the gap, and returns its jobs in order. No route uses an
// object twice, so the start of a gap gets first pick, and may take one that suited a later part.
pub fn divide(line: Line, gap: Stretch, offers: [Offer], tolerance: Tolerance) -> List<Job> {
  claim every job in result { job.suits(line, gap, offers, tolerance) }
  claim names_each_once(result) and are_in_order(result, gap.to)

  var routes = List.filled(gap.steps() + 1, Routes { by_metal: no_route, by_chalk: no_route })
  routes[0].by_metal = Route { cost: 0.0 }
  for done in 0..gap.steps() {
    invariant are_sound(routes, line, gap, offers, tolerance)

    routes[done + 1].by_chalk = leave_bare(routes[done])
    so_far = copy routes[done].best()
    for offer in offers {
      invariant are_sound(routes, line, gap, offers, tolerance)

      end = done + offer.scrap.steps()
      if end > gap.steps() or so_far.cost + piece_cost >= routes[end].by_metal.cost { continue }
      if so_far.jobs.any(job => job.id == offer.id) { continue }

      stretch = Stretch { line: gap.line, from: gap.from + done, to: gap.from + end }
      fit = best_fit(offer.scrap, line, stretch, tolerance) else continue
      cost = so_far.cost + cost_of(fit, offer.scrap, line)
      if cost < routes[end].by_metal.cost {
        routes[end].by_metal = Route { cost, jobs: so_far.jobs + [Job { id: offer.id, fit }] }
      }
    }
  }

  routes[gap.steps()].best().jobs
}

// Every route keeps the claims on `divide`, as far as it goes.
spec fn are_sound(
  routes: [Routes],
  line: Line,
  gap: Stretch,
  offers: [Offer],
  tolerance: Tolerance,
) -> Bool {
  every steps, pair in routes {
    every route in [pair.by_metal, pair.by_chalk] {
      names_each_once(route.jobs)
        and are_in_order(route.jobs, gap.from + steps)
        and every job in route.jobs { job.suits(line, gap, offers, tolerance) }
    }
  }
}

// The longest object that fits anywhere in the gap, even if `divide` would think it too small to
// bother with.
pub fn longest_match(line: Line, gap: Stretch, offers: [Offer], tolerance: Tolerance) -> Job? {
  claim if result is some(job) { job.suits(line, gap, offers, tolerance) }

  // It only gives up once it has tried every object at every place.
  claim if result is none {
    every offer in offers { fits_nowhere(offer.scrap, line, gap, gap.to, tolerance) }
  }

  longest_first = offers.sorted_by(it => -it.scrap.steps())
  for i, offer in longest_first {
    invariant every tried in longest_first[..i] {
      fits_nowhere(tried.scrap, line, gap, gap.to, tolerance)
    }

    for to in gap.from + offer.scrap.steps()..gap.to + 1 {
      invariant fits_nowhere(offer.scrap, line, gap, to - 1, tolerance)

      stretch = Stretch { line: gap.line, from: to - offer.scrap.steps(), to }
      fit = best_fit(offer.scrap, line, stretch, tolerance) else continue
      return Job { id: offer.id, fit }
    }
  }

  none
}

pub spec fn fits_nowhere(
  scrap: Scrap,
  line: Line,
  gap: Stretch,
  up_to: Int,
  tolerance: Tolerance,
) -> Bool {
  every part: Stretch {
    if part.is_within(gap)
        and part.to <= min(up_to, line.steps())
        and part.steps() == scrap.steps() {
      best_fit(scrap, line, part, tolerance) is none
    }
  }
}

// The closest object that a stretch which is holding out would take.
pub fn whole_match(line: Line, holdout: Holdout, offers: [Offer], tolerance: Tolerance) -> Job? {
  claim if result is some(job) {
    job.suits(line, holdout.stretch, offers, tolerance) and job.fit.stretch == holdout.stretch
  } else {
    every offer in offers { is_no_better(offer.scrap, line, holdout, tolerance) }
  }

  var best: Job? = none, least_cost = 0.0
  for Offer { id, scrap } in offers {
    if scrap.steps() != holdout.stretch.steps() or holdout.refused.has(scrap.kind) { continue }
    fit = best_fit(scrap, line, holdout.stretch, tolerance) else continue
    cost = cost_of(fit, scrap, line)
    if best is none or cost < least_cost { (best, least_cost) = (Job { id, fit }, cost) }
  }

  best
}

pub spec fn is_no_better(scrap: Scrap, line: Line, holdout: Holdout, tolerance: Tolerance) -> Bool {
  holdout.refused.has(scrap.kind)
    or scrap.steps() != holdout.stretch.steps()
    or holdout.stretch.to > line.steps()
    or best_fit(scrap, line, holdout.stretch, tolerance) is none
}

fn leave_bare(before: Routes) -> Route {
  if before.by_chalk.cost <= before.by_metal.cost + hole_cost {
    Route { ..before.by_chalk, cost: before.by_chalk.cost + 1.0 }
  } else {
    Route { ..before.by_metal, cost: before.by_metal.cost + hole_cost + 1.0 }
  }
}

fn cost_of(fit: Fit, scrap: Scrap, line: Line) -> F64 {
  piece_cost + cost_per_unit_strayed * fit.strays(scrap, line).sum()
}
