// A plain model of the whole business. It keeps everything that was logged in lists, and answers by
// going through all of it. It shares only its types with the code.
import ./hazards { Allergen, Hazard }
import ./model { minute, played }
import ./residue { Cleaning, Step, Use }

// Each of the plain model's minutes stands for 18 hours here, from the 4th of January. So a search
// often has to go back for more, and a moment's date often depends on the branch.
fn hours_into_january(moment: Moment) -> Int { 3 * 24 + moment.seconds() / 60 * 18 }

pub fn january(day: Int) -> Text { "2027-01-{day.zero_pad(2)}" }

pub fn time_for(moment: Moment) -> Text {
  hours = hours_into_january(moment)
  "{january(1 + hours / 24)}T{(hours % 24).zero_pad(2)}:00:00.000Z"
}

// The ids are in this order, from 1.
pub table Town | time_zone: Str     | hours_ahead: Int {
  ginza        | "Asia/Tokyo"       | 9
  quay         | "Europe/London"    | 0
  waikiki      | "Pacific/Honolulu" | -10
}

pub fn Town.id(self) -> Int { Int(self) + 1 }

// Days are those of January.
pub fn Town.day_at(self, moment: Moment) -> Int {
  1 + (hours_into_january(moment) + @hours_ahead) / 24
}

pub data Declared {
  ingredient_id: Int,
  day: Int,
  contains: List<Allergen>,
  may_contain: List<Allergen>,
}

pub data Baked {
  id: Int,
  town: Town,
  product_id: Int,
  day: Int,
  ingredient_ids: Set<Int>,
  steps: List<Step>,
  status: Text = "on_sale",
  is_retracted: Bool = false,
}

pub data Cleaned { id: Int, town: Town, cleaning: Cleaning, is_retracted: Bool = false }

// Each list is in the order of logging.
pub data Ledger {
  declared: List<Declared> = [],
  baked: List<Baked> = [],
  cleaned: List<Cleaned> = [],
  used: List<Use> = [],
}

fn Ledger.in_force(self, ingredient_id: Int, day: Int) -> Declared? {
  for since in reverse 0..=day {
    found = @declared.last_where(each => each.ingredient_id == ingredient_id and each.day == since)
    if found is some(declared) { return declared }
  }

  none
}

pub fn Ledger.drops_any(self, new: Declared) -> Bool {
  before = @in_force(new.ingredient_id, new.day) else return false
  not Set.of(new.contains + new.may_contain).has_all(Set.of(before.contains + before.may_contain))
}

// The batch's ingredients that bring the hazard on any day from its start through its day of sale,
// or through its last step's or use's if that's later. A use by a retracted batch still counts
// here.
pub fn Ledger.culprits(self, batch: Baked, hazard: Hazard) -> List<Int> {
  moments = batch.steps.flat_map(step => [step.started_at, step.ended_at])
    + @used
      .filter(it => it.batch_id == batch.id or it.component_id == batch.id)
      .map(it => it.used_at)
  days = moments.map(moment => batch.town.day_at(moment)).sorted()
  until = if days[days.size - 1] > batch.day { days[days.size - 1] } else { batch.day }
  batch.ingredient_ids.keys().sorted().filter(id => {
    for day in days[0]..=until {
      declared = @in_force(id, day)
      brings = match hazard {
        :contains(allergen) => declared is some(it) and it.contains.has(allergen)
        :may_contain(allergen) => declared is some(it) and it.may_contain.has(allergen)
        :undeclared => declared is none
      }

      if brings { return true }
    }

    false
  })
}

pub fn Ledger.batch(self, id: Int) -> Baked { @baked[id - 1] }

// The batch, and all that had gone into it by this time, at any depth.
pub fn Ledger.contents(self, id: Int, by: Moment = minute(20)) -> List<Int> {
  [id] + @used
    .filter(it => it.batch_id == id and it.used_at <= by)
    .flat_map(it => @contents(it.component_id, it.used_at))
}

// The ingredients inside the batch that bring the hazard.
pub fn Ledger.inside(self, batch: Baked, hazard: Hazard) -> List<Int> {
  Set.of(@contents(batch.id).flat_map(id => @culprits(@batch(id), hazard))).keys().sorted()
}

// It's the other batch or is in it, whatever the times.
fn Ledger.is_ever_in(self, id: Int, other: Int) -> Bool {
  id == other or @used.any(it => it.batch_id == other and @is_ever_in(id, it.component_id))
}

pub fn Ledger.accepts(self, town: Town, use: Use) -> Bool {
  component = @batch(use.component_id)
  had_started = component.steps.any(it => it.started_at <= use.used_at)
    or @used.any(it => it.batch_id == component.id and it.used_at <= use.used_at)
  @standing(town).has(component) and had_started and not @is_ever_in(use.batch_id, component.id)
}

// A batch that's for sale on `day`, and has nothing of its own, may have this use.
pub fn Ledger.accepts_leftovers(self, day: Int, use: Use) -> Bool {
  component = @batch(use.component_id)
  is_finished = component.steps.all(it => it.ended_at <= use.used_at)
    and @used.all(it => it.batch_id != component.id or it.used_at <= use.used_at)
  is_finished or day <= component.day
}

// The branch's batches, as if the retracted ones had never been logged.
pub fn Ledger.standing(self, town: Town) -> List<Baked> {
  @baked.filter(batch => batch.town == town and not batch.is_retracted)
}

// A batch that stands has some of it, at any depth.
pub fn Ledger.is_in_use(self, batch: Baked) -> Bool {
  @standing(batch.town).any(other => other.id != batch.id and @is_ever_in(batch.id, other.id))
}

pub fn Ledger.for_sale(self, town: Town, day: Int) -> List<Baked> {
  @standing(town).filter(batch => batch.day == day and batch.status == "on_sale")
}

pub fn Ledger.steps(self, town: Town) -> List<Step> {
  @standing(town).flat_map(batch => batch.steps)
}

pub fn Ledger.uses(self, town: Town) -> List<Use> {
  @used.filter(it => @batch(it.batch_id).town == town and not @batch(it.batch_id).is_retracted)
}

pub fn Ledger.cleanings(self, town: Town) -> List<Cleaning> {
  @cleaned.filter(each => each.town == town and not each.is_retracted).map(each => each.cleaning)
}

// When the hazard first reaches each of a branch's batches, from the equipment or a component.
pub fn Ledger.exposed(self, town: Town, hazard: Hazard) -> Map<Int, Moment> {
  sources = @standing(town).filter(batch => not @culprits(batch, hazard).is_empty())
  played(@steps(town), @cleanings(town), Set.of(sources.map(batch => batch.id)), @uses(town))
}

pub fn feared(avoided: [Allergen]) -> List<Hazard> {
  avoided.flat_map(each => [Hazard.contains(each), Hazard.may_contain(each)]) + [Hazard.undeclared]
}

pub fn Ledger.verdict(self, batch: Baked, avoided: [Allergen]) -> Text {
  if avoided.any(each => not @inside(batch, :contains(each)).is_empty()) { return "contains" }
  is_doubtful = feared(avoided).any(hazard => {
    not @culprits(batch, hazard).is_empty() or @exposed(batch.town, hazard).has(batch.id)
  })

  if is_doubtful { "possibly_exposed" } else { "no_recorded_contact" }
}
