// Why the paths that `spread` follows give the verdicts that `judge` claims.
part of verdicts

proof fn declared_is_brought(history: History, batch_id: Int, hazard: Hazard) {
  require history.is_declared_by_sale(batch_id, hazard)
  claim history.is_source(batch_id, hazard)
}

proof fn component_passes_it_on(history: History, use: Use, hazard: Hazard) {
  require history.work.uses.has(use), history.had_by(use.used_at, use.component_id, hazard)
  claim history.follows_source(use.batch_id, hazard)

  (work, link) = (history.work, Link.by_use(use))
  prove work.leads(Path { links: [link] }, use.component_id, use.batch_id, use.used_at)
  prove every path: Path, source: Int, time: Moment {
    if time <= use.used_at and work.leads(path, source, use.component_id, time) {
      work.leads(Path { links: path.links + [link] }, source, use.batch_id, use.used_at)
    }
  }
}

proof fn cause_is_contact(history: History, warning: Warning, batch_id: Int) {
  require history.bears_out(warning, batch_id)
  claim history.is_source(batch_id, warning.hazard)
    or history.follows_source(batch_id, warning.hazard)
  claim if warning.is_inside() {
    history.has_inside(batch_id, warning.ingredient_id, warning.hazard)
  }
}

// ## What's inside a batch

proof fn some_component_lists(history: History, batch_id: Int, ingredient_id: Int, hazard: Hazard) {
  require history.has_inside(batch_id, ingredient_id, hazard)
  require not history.lists_culprit(batch_id, ingredient_id, hazard)
  claim any use in history.work.uses {
    history.lists_culprit(use.component_id, ingredient_id, hazard)
  }
}

proof fn true_without_equipment(work: Work, trace: Trace, batch_id: Int) {
  require work.without_equipment().bears_out(trace, batch_id)
  claim trace.pickup is none and work.bears_out(trace, batch_id)
}

proof fn inside_is_reached(
  history: History,
  sources: Set<Int>,
  reached: Map<Int, Trace>,
  batch_id: Int,
  ingredient_id: Int,
  hazard: Hazard,
) {
  require history.work.without_equipment().is_covered_by(reached, sources)
  require every use in history.work.uses {
    if history.lists_culprit(use.component_id, ingredient_id, hazard) {
      sources.has(use.component_id)
    }
  }

  require history.has_inside(batch_id, ingredient_id, hazard)
  claim history.lists_culprit(batch_id, ingredient_id, hazard)
    or sources.has(batch_id)
    or reached.has(batch_id)
}

proof fn contains_what_is_inside(history: History, one: Judged, avoided: [Allergen]) {
  require every hazard in hazards.concerning(avoided), id: Int {
    if history.has_inside(one.batch_id, id, hazard) { one.names_inside(id, hazard) }
  }

  require every warning in one.warnings {
    history.bears_out(warning, one.batch_id) and hazards.concerning(avoided).has(warning.hazard)
  }

  claim (one.verdict() is :contains) == any allergen in avoided, id: Int {
    history.has_inside(one.batch_id, id, :contains(allergen))
  }

  if one.warnings.first_where(it => it.hazard is :contains(_) and it.is_inside()) is some(warning) {
    cause_is_contact(history, warning, one.batch_id)
    prove warning.hazard is :contains(allergen)
      and avoided.has(allergen)
      and history.has_inside(one.batch_id, warning.ingredient_id, :contains(allergen))
  }
}
