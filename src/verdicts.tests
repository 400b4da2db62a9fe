import time { Date }
import ./hazards { Declaration }
import ./model { minute, step, used }
import ./residue { Cleaning, Step }

const flour = 1
const seeds = 2
const chocolate = 3
const mystery = 4

fn monday() -> Date { Date.of(2027, 3, 1) else panic("it's a date") }

fn declared(contains: List<Allergen>, may_contain: List<Allergen> = []) -> List<Declaration> {
  [Declaration { id: 1, effective_from: monday(), contains, may_contain }]
}

fn batch_of(id: Int, ingredient_ids: List<Int>) -> Batch {
  Batch {
    id,
    product_id: 1,
    day: monday(),
    days: Days { first_day: monday(), last_day: monday() },
    ingredient_ids,
  }
}

fn history_of(batches: [Batch], steps: List<Step>, cleanings: List<Cleaning> = []) -> History {
  timelines = Map.of_pairs([
    (flour, Timeline.of(declared([:gluten]))),
    (seeds, Timeline.of(declared([:sesame]))),
    (chocolate, Timeline.of(declared([:milk], may_contain: [:sesame]))),
  ])
  History {
    batches: Map.of(batches, batch => (batch.id, batch)),
    work: Work { steps, cleanings },
    timelines,
  }
}

// Puts the recipes through one mixer in turn. Their batches are numbered from 0.
fn in_turn(recipes: [List<Int>], avoided: [Allergen]) -> List<Judged> {
  batches = List.filled_by(recipes.size, id => batch_of(id, recipes[id]))
  steps = batches.map(batch => {
    at = Moment.from_seconds(batch.id)
    Step { batch_id: batch.id, equipment_id: 1, started_at: at, ended_at: at }
  })

  judge(history_of(batches, steps), batches.map(batch => batch.id), avoided)
}

test "batches are sorted by what the customer avoids" {
  judged = in_turn([[flour], [flour, seeds], [flour]], [:sesame])
  expect judged.map(each => each.verdict()) == [:no_recorded_contact, :contains, :possibly_exposed]
  expect judged[1].warnings == [Warning { hazard: :contains(:sesame), ingredient_id: seeds }]
  expect judged[2].warnings is [Warning { ingredient_id, trace: some(trace), .. }]
    and ingredient_id == seeds
    and trace.source == 1

  expect worst(judged) == :contains and worst([judged[0], judged[2]]) == :possibly_exposed
  expect worst(in_turn([[flour], [flour, seeds], [flour]], [:eggs])) == :no_recorded_contact
}

test "a supplier's trace warning, or no declaration, reaches its batch and the next" {
  doubtful = each(chocolate, mystery)
  for one in in_turn([[flour, doubtful], [flour]], [:sesame]) {
    expect one.verdict() == :possibly_exposed
    expect one.warnings.map(warning => warning.ingredient_id) == [doubtful]
  }
}

test "a doubt doesn't hide a certainty, and one allergen doesn't hide another" {
  judged = in_turn([[chocolate], [seeds], [mystery]], [:sesame, :milk])
  expect judged[2].warnings.map(warning => warning.hazard)
    == [:contains(:milk), :contains(:sesame), :may_contain(:sesame), :undeclared]
}

// Judges the last of the recipes, whose batches are numbered from 0.
fn last_of(recipes: [List<Int>], uses: List<Use>, steps: List<Step> = []) -> Judged {
  var history = history_of(List.filled_by(recipes.size, id => batch_of(id, recipes[id])), steps)
  history.work.uses = uses
  judge(history, [recipes.size - 1], [:sesame, :gluten])[0]
}

// Each warning's ingredient, and the batch that it blames if that's another.
fn Judged.blames(self) -> List<(Int, Int?)> {
  @warnings.map(warning => (warning.ingredient_id, warning.trace?.source))
}

test "each ingredient inside a batch is named once, as the batch's own if it lists it" {
  uses = [used(0, 1, 1), used(0, 2, 2), used(1, 2, 2), used(1, 2, 3)]
  loaf = last_of([[flour, seeds], [flour, mystery], [flour]], uses)
  expect loaf.verdict() == :contains
  expect loaf.blames() == [(flour, none), (seeds, 0), (mystery, 1)]
}

test "a component's ingredient counts from its own use on, so it can miss an earlier one" {
  expect last_of([[seeds], [], []], [used(0, 1, 5), used(1, 2, 5)]).verdict() == :contains
  expect last_of([[seeds], [], []], [used(0, 1, 6), used(1, 2, 5)]).warnings == []
}

test "what a component picked up is only exposure, and doesn't hide an ingredient that came later" {
  steps = [step(0, 1, 0, 1), step(1, 1, 2, 3)]
  exposed = last_of([[seeds], [], []], [used(1, 2, 4)], steps)
  expect exposed.verdict() == :possibly_exposed and exposed.blames() == [(seeds, 0)]

  seeded = last_of([[seeds], [], []], [used(1, 2, 4), used(0, 2, 9)], steps)
  expect seeded.verdict() == :contains
  expect seeded.warnings.map(warning => warning.trace?.since) == [minute(9)]
}

type Habit = same_each_day | same_date_again | changed_each_day | all_in_advance

test "years of batches are judged quickly, however many declarations their ingredient has" {
  set_time_limit(30s)
  (days, habit) = (30_000, each(Habit.all))
  dates = List.filled_by(2 * days, n => monday().plus_days(n) else panic("it's a date"))
  var history = history_of(
    List.filled_by(days, n => Batch {
      ..batch_of(n, [flour]),
      day: dates[n],
      days: Days { first_day: dates[n], last_day: dates[n] },
    }),
    [],
  )

  again = List.filled_by(days, n => Declaration {
    id: 2 + n,
    effective_from: match habit {
      :same_each_day | :changed_each_day => dates[n]
      :same_date_again => dates[0]
      :all_in_advance => dates[days + n]
    },
    contains: if habit is :changed_each_day and n % 2 == 1 { [] } else { [:gluten] },
    may_contain: [],
  })

  history.timelines[flour] = Timeline.of(declared([:gluten]) + again)
  for n, one in judge(history, List.filled_by(days, n => n), [:gluten, :milk]) {
    expect (one.verdict() is :contains) == (habit is not :changed_each_day or n % 2 == 0)
  }
}
