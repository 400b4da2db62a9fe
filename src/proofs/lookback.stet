// Why an excerpt that goes back far enough has every path. If a path has a step before its cut, a
// stand-in or an unread batch sends a hazard down the rest of it, and that would have been noticed.
part of lookback

// What `loose_ends` works out.
spec data Worst { padded: Work, sources: Set<Int>, reached: Map<Int, Trace> }

spec fn Excerpt.is_feared(self, worst: Worst) -> Bool {
  worst.padded.cleanings == @work.cleanings
    and worst.padded.uses == @work.uses
    and every step in @work.steps { worst.padded.steps.has(step) }
    and every last in @unread.last_uses { worst.padded.steps.has(last.stand_in()) }
    and every last in @unread.last_uses { worst.sources.has(last.stand_in().batch_id) }
    and every id in @unread.batch_ids { worst.sources.has(id) }
    and every link: Link {
      if worst.padded.has_link(link) { link.is_followed(worst.sources, worst.reached) }
    }
}

spec fn Worst.reaches(self, batch_id: Int, time: Moment) -> Bool {
  residue.has_it_by(time, batch_id, @sources, @reached)
}

spec fn Excerpt.covers(self, link: Link) -> Bool {
  match link {
    :by_equipment(hop) => @spans(hop.from) and @spans(hop.to)
    :by_use(use) => @work.uses.has(use)
  }
}

// The taker's part in it was read.
spec fn Excerpt.covers_end(self, link: Link) -> Bool {
  match link {
    :by_equipment(hop) => @spans(hop.to)
    :by_use(use) => @work.uses.has(use)
  }
}

proof fn no_path_is_cut(excerpt: Excerpt, whole: Work, wanted: [Int], worst: Worst) {
  require excerpt.is_of(whole, wanted), excerpt.is_feared(worst)
  require every id in wanted { not worst.sources.has(id) and not worst.reached.has(id) }
  claim has_same_paths(excerpt.work, whole, wanted)

  // Between steps that were read, the same cleanings count in both.
  prove every hop: Hop {
    excerpt.work.allows(hop)
      == (whole.allows(hop) and excerpt.spans(hop.from) and excerpt.spans(hop.to))
  }

  prove every link: Link {
    excerpt.work.has_link(link) == (whole.has_link(link) and excerpt.covers(link))
  }

  prove every batch_id in wanted, path: Path, source: Int, time: Moment {
    if whole.leads(path, source, batch_id, time) {
      excerpt.work.leads(path, source, batch_id, time)
    }
  } by {
    read_or_noticed(excerpt, whole, wanted, worst, path.links, path.links.size - 1)
  }
}

// The path up to this link is all in the excerpt, or else the supposed hazard gets this far.
proof fn read_or_noticed(
  excerpt: Excerpt,
  whole: Work,
  wanted: [Int],
  worst: Worst,
  links: [Link],
  at: Int,
) {
  require excerpt.is_of(whole, wanted), excerpt.is_feared(worst)
  require every link in links { whole.has_link(link) }
  require residue.are_joined(links)
  require 0 <= at < links.size,
    excerpt.covers_end(links[at]),
    links[at].arrives_at() <= excerpt.until
  claim worst.reaches(links[at].taker(), links[at].arrives_at())
    or every i in 0..=at { excerpt.covers(links[i]) }

  link = links[at]
  if link is :by_equipment(hop) and excerpt.is_early(hop.from) {
    from_before_the_cut(excerpt, whole, wanted, worst, hop)
  } else if at > 0 {
    from_after_the_cut(excerpt, whole, wanted, worst, link)
    if excerpt.covers_end(links[at - 1]) {
      read_or_noticed(excerpt, whole, wanted, worst, links, at - 1)
    } else {
      // This batch took something that wasn't read, so it's one of the supposed sources.
      prove excerpt.unread.batch_ids.has(link.giver())
    }
  }
}

proof fn from_before_the_cut(excerpt: Excerpt, whole: Work, wanted: [Int], worst: Worst, hop: Hop) {
  require excerpt.is_of(whole, wanted), excerpt.is_feared(worst), whole.allows(hop)
  require excerpt.is_early(hop.from), excerpt.spans(hop.to)
  claim worst.reaches(hop.to.batch_id, hop.arrives_at())

  // The equipment's last use is no earlier than this step, so its stand-in makes the same hop.
  id = hop.from.equipment_id
  if excerpt.unread.last_uses.first_where(each => each.equipment_id == id) is some(last) {
    supposed = Hop { from: last.stand_in(), to: hop.to, left_at: dawn_of_time }
    prove worst.padded.has_link(:by_equipment(supposed))
  }
}

proof fn from_after_the_cut(
  excerpt: Excerpt,
  whole: Work,
  wanted: [Int],
  worst: Worst,
  link: Link,
) {
  require excerpt.is_of(whole, wanted), excerpt.is_feared(worst), whole.has_link(link)
  require excerpt.covers(link)
  claim worst.padded.has_link(link)
}
