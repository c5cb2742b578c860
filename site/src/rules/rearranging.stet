// Searches for an arrangement with fewer risky drips, by moving and swapping pans. It goes one pan
// at a time, so that the page can stay responsive on a crowded counter.
import ./counter { Counter, Place, Placed }
import ./drips { find_drips }

// `quiet_steps` counts the places that have been tried since the last improvement.
pub type Search { pub readonly best: Counter, steps: Size = 0, quiet_steps: Size = 0 }

pub fn Search.new(take counter: Counter) -> Search {
  claim result.best == old counter

  Search { best: counter }
}

pub fn Search.is_done(self) -> Bool { @quiet_steps >= @best.places().size }

pub fn Search.step(edit self) {
  claim @best.has_same_pans(old @best)
  claim has_same_settings(@best, old @best)
  claim risky_drips(@best).0 <= risky_drips(old @best).0

  places = @best.places()
  if improvement(@best, places[@steps % places.size]) is some(better) {
    (@best, @quiet_steps) = (better, 0)
  } else {
    @quiet_steps += 1
  }

  @steps += 1
}

// Otherwise a search could be rid of drips by moving the plate, or by adding a well.
spec fn has_same_settings(after: Counter, before: Counter) -> Bool {
  after.differs_only_in(before, range_list(0, before.wells.size))
}

// Counts the allergen drips, which matter most, and then the diet drips.
pub fn risky_drips(counter: Counter) -> (Int, Int) {
  risks = find_drips(counter.pans(), counter.plate).map(drip => drip.risk())
  (risks.count(risk => risk == :allergen), risks.count(risk => risk == :diet))
}

// Returns the counter after the best move of the pan at `place`, if any helps.
fn improvement(counter: Counter, place: Place) -> Counter? {
  claim if result is some(better) {
    better.has_same_pans(counter) and has_same_settings(better, counter)
  }

  mover = try counter.pan_at(place)
  risky = find_drips(counter.pans(), counter.plate).filter(drip => drip.risk() != :harmless)

  // A move can shift any pan in the wells that it touches, and so help with any drip in them.
  wells = Set.of(risky.flat_map(drip => [drip.from.place.well, drip.over.place.well]))
  var targets = counter.places().filter(to => wells.has(place.well) or wells.has(to.well))

  // Of moves that help as much, the first wins, so the nearest wells come first.
  targets.sort_by(to => (Int(to.well) - place.well).abs())
  best = try targets.filter_map(to => moved(counter, mover, to)).min_by(risky_drips)
  if risky_drips(best) < risky_drips(counter) { best } else { none }
}

// Returns none if the move is refused, or would change any pan's size.
fn moved(counter: Counter, mover: Placed, to: Place) -> Counter? {
  claim if result is some(after) {
    after.has_same_pans(counter) and has_same_settings(after, counter)
  }

  var trial = counter
  outcome = trial.move(mover, to) catch _ { return none }
  if outcome.resized.is_empty() { trial } else { none }
}
