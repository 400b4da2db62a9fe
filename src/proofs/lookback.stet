// Why an excerpt that goes back far enough has every path. If a path has a step before the cut, a
// stand-in or an unread batch sends a hazard down the rest of it, and that would have been noticed.
part of lookback

// What `is_far_enough` works out.
spec data Worst { padded: Work, sources: Set<Int>, reached: Map<Int, Trace> }

spec fn Excerpt.is_feared(self, worst: Worst) -> Bool {
  worst.padded.cleanings == @work.cleanings
    and every step in @work.steps { worst.padded.steps.has(step) }
    and every last in @unread.last_uses { worst.padded.steps.has(last.stand_in()) }
    and worst.sources.has(unread_batch)
    and every id in @unread.batch_ids { worst.sources.has(id) }
    and every hop: Hop {
      if worst.padded.allows(hop) { hop.is_followed(worst.sources, worst.reached) }
    }
}

spec fn Worst.reaches(self, batch_id: Int, time: Moment) -> Bool {
  residue.has_it_by(time, batch_id, @sources, @reached)
}

proof fn no_path_is_cut(excerpt: Excerpt, whole: Work, wanted: [Int], worst: Worst) {
  require excerpt.is_of(whole, wanted), excerpt.is_feared(worst)
  require every id in wanted { not worst.sources.has(id) and not worst.reached.has(id) }
  claim has_same_paths(excerpt.work, whole, wanted)

  // Between steps that were read, the same cleanings count in both.
  prove every hop: Hop {
    excerpt.work.allows(hop)
      == (whole.allows(hop) and excerpt.spans(hop.from) and excerpt.spans(hop.to))
  }

  prove every batch_id in wanted, path: Path, source: Int, time: Moment {
    if whole.leads(path, source, batch_id, time) {
      excerpt.work.leads(path, source, batch_id, time)
    }
  } by {
    read_or_noticed(excerpt, whole, wanted, worst, path.hops, path.hops.size - 1)
  }
}

// The path up to this hop is all in the excerpt, or else the supposed hazard gets this far.
proof fn read_or_noticed(
  excerpt: Excerpt,
  whole: Work,
  wanted: [Int],
  worst: Worst,
  hops: [Hop],
  at: Int,
) {
  require excerpt.is_of(whole, wanted), excerpt.is_feared(worst)
  require every hop in hops { whole.allows(hop) }
  require residue.are_joined(hops)
  require 0 <= at < hops.size,
    excerpt.cut <= hops[at].to.ended_at,
    hops[at].arrives_at() <= excerpt.until
  claim worst.reaches(hops[at].to.batch_id, max(hops[at].arrives_at(), excerpt.cut))
    or every i in 0..=at { excerpt.spans(hops[i].from) and excerpt.spans(hops[i].to) }

  hop = hops[at]
  if hop.from.ended_at < excerpt.cut {
    from_before_the_cut(excerpt, whole, wanted, worst, hop)
  } else if at > 0 {
    from_after_the_cut(excerpt, whole, wanted, worst, hop)
    if hops[at - 1].to.ended_at >= excerpt.cut {
      read_or_noticed(excerpt, whole, wanted, worst, hops, at - 1)
    } else {
      // This batch has a step before the cut, so it's one of the supposed sources.
      prove excerpt.tells_of(hops[at - 1].to) and excerpt.work.steps.has(hop.from)
    }
  }
}

proof fn from_before_the_cut(excerpt: Excerpt, whole: Work, wanted: [Int], worst: Worst, hop: Hop) {
  require excerpt.is_of(whole, wanted), excerpt.is_feared(worst), whole.allows(hop)
  require hop.from.ended_at < excerpt.cut, excerpt.spans(hop.to)
  claim worst.reaches(hop.to.batch_id, max(hop.arrives_at(), excerpt.cut))

  // The equipment's last use is no earlier than this step, so its stand-in makes the same hop.
  id = hop.from.equipment_id
  if excerpt.unread.last_uses.first_where(each => each.equipment_id == id) is some(last) {
    prove worst.padded.allows(Hop { from: last.stand_in(), to: hop.to, left_at: last.ended_at })
  }
}

proof fn from_after_the_cut(excerpt: Excerpt, whole: Work, wanted: [Int], worst: Worst, hop: Hop) {
  require excerpt.is_of(whole, wanted), excerpt.is_feared(worst), whole.allows(hop)
  require excerpt.spans(hop.from), excerpt.spans(hop.to)
  claim if worst.reaches(hop.from.batch_id, max(hop.left_at, excerpt.cut)) {
    worst.reaches(hop.to.batch_id, max(hop.arrives_at(), excerpt.cut))
  }

  // The supposed hazard may be as late as the cut, but both steps last until then.
  prove worst.padded.allows(Hop { ..hop, left_at: max(hop.left_at, excerpt.cut) })
}
