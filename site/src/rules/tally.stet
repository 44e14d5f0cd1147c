// Sorts windows by what was ordered and what was logged. The bill is decided here.
import ./building { Spot }

pub type Reason = Text where not it.is_blank(), "Give a reason."

// A window is cleaned from the drop that has this number.
pub data Pass { drop: Int, spot: Spot }

pub spec fn is_logged(spot: Spot, passes: [Pass]) -> Bool {
  any pass in passes { pass.spot == spot }
}

// Neighbors overlap on purpose, so it takes two passes from one drop.
pub spec fn is_logged_twice(spot: Spot, passes: [Pass]) -> Bool {
  any pass in passes { pass.spot == spot and passes.count(it => it == pass) > 1 }
}

pub type Tally {
  pub readonly ordered: Set<Spot>,
  pub readonly cleaned: Set<Spot>,
  pub readonly missed: Set<Spot>,
  pub readonly excused: Map<Spot, Reason>,
  pub readonly extra: Set<Spot>,
  pub readonly billed_extra: Set<Spot>,
  pub readonly logged_twice: Set<Spot>,
}
  // Every ordered window is counted once, as cleaned, missed or excused, and no other window is.
  claim every spot: Spot {
    @ordered.has(spot) == (@cleaned.has(spot) or @missed.has(spot) or @excused.has(spot))
  }
  claim every spot in @cleaned { not @missed.has(spot) and not @excused.has(spot) }
  claim every spot in @missed { not @excused.has(spot) }
  claim @ordered.size == @cleaned.size + @missed.size + @excused.size
  // An extra wasn't ordered, so one that's billed is never billed as cleaned too.
  claim every spot in @extra { not @ordered.has(spot) }
  claim every spot in @billed_extra { @extra.has(spot) }
  // A window that's marked as logged twice is never also missed or excused.
  claim every spot in @logged_twice { @cleaned.has(spot) or @extra.has(spot) }

// Either list may name a window any number of times.
pub fn Tally.new(
  ordered: [Spot],
  logged: [Pass],
  excuses: Map<Spot, Reason>,
  extras_to_bill: Set<Spot>,
) -> Tally {
  claim every spot: Spot { result.ordered.has(spot) == ordered.has(spot) }
  claim every spot: Spot {
    result.cleaned.has(spot) == (ordered.has(spot) and is_logged(spot, logged))
  }

  claim every spot: Spot {
    result.extra.has(spot) == (is_logged(spot, logged) and not ordered.has(spot))
  }

  claim every spot: Spot {
    result.billed_extra.has(spot) == (result.extra.has(spot) and extras_to_bill.has(spot))
  }

  claim every spot: Spot {
    result.logged_twice.has(spot) == is_logged_twice(spot, logged)
  }

  claim every spot, reason in result.excused { excuses.get(spot) == reason }
  claim every spot in result.missed { not excuses.has(spot) }

  (wanted, done) = (Set.of(ordered), spots_of(logged))
  var cleaned = Set<Spot>(), missed = Set<Spot>(), excused = Map<Spot, Reason>()
  for spot in wanted {
    invariant every other in cleaned { done.has(other) }
    invariant every other in missed { not done.has(other) and not excuses.has(other) }
    invariant every other, reason in excused {
      not done.has(other) and excuses.get(other) == reason
    }

    invariant cleaned.size + missed.size + excused.size + _rest.size() == wanted.size
    invariant every other: Spot {
      (cleaned.has(other) or missed.has(other) or excused.has(other))
        == (wanted.has(other) and not _rest.has(other))
    }

    if done.has(spot) {
      cleaned.add(spot)
    } else if excuses.get(spot) is some(reason) {
      excused[spot] = reason
    } else {
      missed.add(spot)
    }
  }

  prove every spot: Spot { cleaned.has(spot) == (wanted.has(spot) and done.has(spot)) }
  extra = done.difference(wanted)
  billed_extra = extra.intersection(extras_to_bill)
  logged_twice = spots_of(repeats(logged).keys())
  Tally { ordered: wanted, cleaned, missed, excused, extra, billed_extra, logged_twice }
}

fn spots_of(passes: [Pass]) -> Set<Spot> {
  claim every spot: Spot { result.has(spot) == is_logged(spot, passes) }

  var spots = Set<Spot>()
  for pass in passes { spots.add(pass.spot) }
  spots
}

fn repeats(passes: [Pass]) -> Set<Pass> {
  claim every pass: Pass { result.has(pass) == (passes.count(it => it == pass) > 1) }

  var seen = Set<Pass>(), repeated = Set<Pass>()
  for at, pass in passes {
    invariant every other: Pass {
      seen.has(other) == (passes[..at].count(it => it == other) > 0)
    }

    invariant every other: Pass {
      repeated.has(other) == (passes[..at].count(it => it == other) > 1)
    }

    if not seen.add(pass) { repeated.add(pass) }
  }

  repeated
}

pub fn Tally.to_bill(self) -> Int {
  // Apart from the billed extras, the manager never pays for more than was ordered, nor for what
  // was missed or excused.
  claim result == @ordered.size - @missed.size - @excused.size + @billed_extra.size

  @cleaned.size + @billed_extra.size
}

// Two logs that name the same windows give the same bill, however often each names them, and
// from whichever drops.
pub proof fn cleaning_twice_bills_once(
  ordered: [Spot],
  log: [Pass],
  other_log: [Pass],
  excuses: Map<Spot, Reason>,
  extras_to_bill: Set<Spot>,
) {
  require every spot: Spot { is_logged(spot, log) == is_logged(spot, other_log) }

  spec tally = Tally(ordered, log, excuses, extras_to_bill)
  spec other = Tally(ordered, other_log, excuses, extras_to_bill)
  claim tally.to_bill() == other.to_bill()

  // Each bill's windows are all on the other, so neither can be the longer.
  pigeonhole(tally.cleaned.keys(), spot => spot, other.cleaned.keys())
  pigeonhole(other.cleaned.keys(), spot => spot, tally.cleaned.keys())
  pigeonhole(tally.billed_extra.keys(), spot => spot, other.billed_extra.keys())
  pigeonhole(other.billed_extra.keys(), spot => spot, tally.billed_extra.keys())
}

pub table Status | label: Str {
  cleaned        | "Cleaned"
  missed         | "Missed"
  excused        | "Excused"
  extra          | "Extra"
  billed_extra   | "Extra, billed"
  unlisted       | "Not ordered"
}

pub fn Tally.status(self, spot: Spot) -> Status {
  // The drawing agrees with the counts.
  claim (result == :cleaned) == @cleaned.has(spot)
  claim (result == :missed) == @missed.has(spot)
  claim (result == :excused) == @excused.has(spot)
  claim (result is :extra | :billed_extra) == @extra.has(spot)
  claim (result == :billed_extra) == @billed_extra.has(spot)
  claim (result == :unlisted) == not (@ordered.has(spot) or @extra.has(spot))

  if @cleaned.has(spot) { return :cleaned }
  if @missed.has(spot) { return :missed }
  if @excused.has(spot) { return :excused }
  if @billed_extra.has(spot) { return :billed_extra }
  if @extra.has(spot) { :extra } else { :unlisted }
}
