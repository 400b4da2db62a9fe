// The counter's question: what can this customer have?
import error
import json { Json }
import time { Date }
import server/db { Tx }
import server/http { SignedIn }
import server/verbs { Verbs }
import ./branches { Branch }
import ./hazards { Allergen }
import ./products { Product }
import ./records
import ./verdicts { Judged, Verdict }
import ./wording { WordedWarning }

pub fn add_routes(edit router: http.Router<Text>) {
  // Where some equipment is never fully cleaned, a search has to go through years of records.
  router.with(http.Options { cpu: 10s, time_limit: 60s }, group => {
    group.query("GET /branches/:branch_id/search", search)
    group.query("GET /branches/:branch_id/alternatives", find_alternatives)
  })
}

// An empty list would pass everything, and it's more likely a slip than a question.
type Avoided = List<Allergen> where not it.is_empty(), "needs at least one allergen"

// The day is today at the branch, unless it's given.
data Question is http.Query { avoid: Avoided, day: Date? = none }

// ## At this branch

data ShownBatch { id: Int, verdict: Verdict, warnings: List<WordedWarning> }
data ShownProduct { product: Product, batches: List<ShownBatch> }

data Sorted is Json {
  branch: Branch,
  day: Date,
  avoid: List<Allergen>,
  contains: List<ShownProduct> = [],
  possibly_exposed: List<ShownProduct> = [],
  no_recorded_contact: List<ShownProduct> = [],
}

fn search(_: SignedIn<Text>, edit tx: Tx, branch_id: Int, question: Question) -> Sorted {
  branch = error.found(branches.find(edit tx, branch_id))
  day = question.day else branch.day_at(Clock.now())
  batches = records.for_sale(edit tx, branch_id, day)
  judged = records.judge(edit tx, branch_id, batches, question.avoid)
  names = wording.names_in(edit tx, branch_id, judged.flat_map(each => each.warnings))
  by_product = judged.group_by(each => each.product_id)

  var sorted = Sorted { branch, day, avoid: question.avoid }
  for product in products.by_name(edit tx) {
    its_batches = by_product.get(product.id) else continue
    shown = ShownProduct {
      product,
      batches: its_batches.map(each => ShownBatch {
        id: each.batch_id,
        verdict: each.verdict(),
        warnings: each.warnings.map(warning => names.word(warning)),
      }),
    }

    match verdicts.worst(its_batches) {
      :contains => sorted.contains.push(shown)
      :possibly_exposed => sorted.possibly_exposed.push(shown)
      :no_recorded_contact => sorted.no_recorded_contact.push(shown)
    }
  }

  sorted
}

// ## At the others

data Wanted is http.Query { product_id: Int? = none }

// If it has unsuitable batches too, the customer has to ask for one of these by its number.
data Offer { product: Product, batch_ids: List<Int>, has_unsuitable_batches: Bool }
data Alternative { branch: Branch, products: List<Offer> }
data Alternatives is Json { day: Date, avoid: List<Allergen>, branches: List<Alternative> }

fn find_alternatives(
  _: SignedIn<Text>,
  edit tx: Tx,
  branch_id: Int,
  question: Question,
  wanted: Wanted,
) -> Alternatives {
  here = error.found(branches.find(edit tx, branch_id))
  day = question.day else here.day_at(Clock.now())
  range: List<Product> = match wanted.product_id {
    some(id) => [error.check_field("product_id", products.find(edit tx, id), "isn't a product")]
    none => products.by_name(edit tx)
  }

  var found = List<Alternative>()
  for branch in branches.other_than(edit tx, here) {
    batches = records.for_sale(edit tx, branch.id, day)
      .filter(batch => wanted.product_id is none or wanted.product_id == batch.product_id)
    offers = offers_of(range, records.judge(edit tx, branch.id, batches, question.avoid))
    if not offers.is_empty() { found.push(Alternative { branch, products: offers }) }
  }

  Alternatives { day, avoid: question.avoid, branches: found }
}

fn offers_of(range: [Product], judged: [Judged]) -> List<Offer> {
  by_product = judged.group_by(each => each.product_id)
  range.filter_map(product => {
    batches = try by_product.get(product.id)
    batch_ids = verdicts.suitable_ids(batches)
    if batch_ids.is_empty() { return none }
    Offer { product, batch_ids, has_unsuitable_batches: batch_ids.size < batches.size }
  })
}
