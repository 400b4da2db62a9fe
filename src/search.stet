// The counter's question: what can this customer have?
import error
import json { Json }
import time { Date }
import url
import server/db { Tx }
import server/http { SignedIn }
import server/verbs { Verbs }
import ./access
import ./branches { Branch }
import ./hazards { Allergen }
import ./products { Product }
import ./records
import ./verdicts { Judged, Verdict }
import ./wording { Names, WordedWarning }

pub fn add_routes(edit router: http.Router<Text>) {
  // Nothing that was retracted can get into an answer.
  claim never uses access.logged_batches except [access.batches]
  claim never uses access.logged_steps except [access.steps]
  claim never uses access.logged_uses except [access.uses]

  // Where some equipment is never fully cleaned, a search has to go through years of records.
  // Ten years of 150 batches a day take about 500 MB.
  router.with(http.Options { cpu: 10s, time_limit: 60s, memory: 1 << 30 }, group => {
    group.query("GET /branches/:branch_id/search", search)
    group.query("GET /branches/:branch_id/alternatives", find_alternatives)
  })
}

// An empty list would pass everything, and it's more likely a slip than a question.
type Avoided = List<Allergen> where not it.is_empty(), "needs at least one allergen"

// The day is today at the branch, unless it's given.
data Question is http.Query { avoid: Avoided, day: Date? = none }

// The library ignores a name that it doesn't know, which would leave that allergen out. The refusal
// doesn't repeat the name, since it may be an allergen, and a refusal is logged.
fn refuse_other_names(request: http.Request, known: [Str]) {
  (_, query) = request.target().cut('?')
  if url.parse_query(query else "").any(param => not known.has(param.name)) {
    fail error.bad_request("The query has an unknown name. Send each allergen as avoid=NAME.")
  }
}

// ## At this branch

data ShownBatch { id: Int, verdict: Verdict, warnings: List<WordedWarning> }
data ShownProduct { product: Product, batches: List<ShownBatch> }

data Sorted is Json {
  branch: Branch,
  day: Date,
  avoid: List<Allergen>,
  contains: List<ShownProduct>,
  possibly_exposed: List<ShownProduct>,
  no_recorded_contact: List<ShownProduct>,
}

// The product has batches, and this is the worst of their verdicts.
spec fn belongs_under(verdict: Verdict, product: Product, judged: [Judged]) -> Bool {
  contains = any one in judged { one.product_id == product.id and one.verdict() is :contains }
  is_warned = any one in judged { one.product_id == product.id and not one.warnings.is_empty() }
  is_for_sale = any one in judged { one.product_id == product.id }
  match verdict {
    :contains => contains
    :possibly_exposed => is_warned and not contains
    :no_recorded_contact => is_for_sale and not is_warned
  }
}

spec fn ShownBatch.shows(self, one: Judged) -> Bool {
  @id == one.batch_id
    and @verdict == one.verdict()
    and @warnings.size == one.warnings.size
    and every i, warning in one.warnings { @warnings[i].tells(warning) }
}

// It has all of the product's batches, and no others.
spec fn ShownProduct.shows(self, judged: [Judged]) -> Bool {
  has_all = every one in judged {
    if one.product_id == @product.id {
      any batch in @batches { batch.shows(one) }
    }
  }

  has_all and every batch in @batches {
    any one in judged { one.product_id == @product.id and batch.shows(one) }
  }
}

// The group has all of the products that belong under this verdict, and no others.
spec fn is_group(
  group: [ShownProduct],
  verdict: Verdict,
  range: [Product],
  judged: [Judged],
) -> Bool {
  has_all = every product in range {
    if belongs_under(verdict, product, judged) {
      any shown in group { shown.product == product }
    }
  }

  has_all and every shown in group {
    belongs_under(verdict, shown.product, judged) and shown.shows(judged)
  }
}

fn search(
  _: SignedIn<Text>,
  edit tx: Tx,
  branch_id: Int,
  question: Question,
  request: http.Request,
) -> Sorted {
  // The three groups are those of this branch's verdicts, for what this customer avoids.
  claim if succeeds {
    any records.judge(_, judged_at, _, avoided) returned judged {
      judged_at == branch_id
        and avoided == question.avoid
        and any products.by_name(_) returned range {
          is_group(result.contains, :contains, range, judged)
            and is_group(result.possibly_exposed, :possibly_exposed, range, judged)
            and is_group(result.no_recorded_contact, :no_recorded_contact, range, judged)
        }
    }
  }

  refuse_other_names(request, ["avoid", "day"])
  branch = error.found(branches.find(edit tx, branch_id))
  day = question.day else branch.day_at(Clock.now())
  batches = records.for_sale(edit tx, branch_id, day)
  judged = records.judge(edit tx, branch_id, batches, question.avoid)
  names = wording.names_in(edit tx, branch_id, judged.flat_map(each => each.warnings))
  range = products.by_name(edit tx)
  Sorted {
    branch,
    day,
    avoid: question.avoid,
    contains: group_of(:contains, range, judged, names),
    possibly_exposed: group_of(:possibly_exposed, range, judged, names),
    no_recorded_contact: group_of(:no_recorded_contact, range, judged, names),
  }
}

fn group_of(
  verdict: Verdict,
  range: [Product],
  judged: [Judged],
  names: Names,
) -> List<ShownProduct> {
  claim is_group(result, verdict, range, judged)

  by_product = judged.group_by(each => each.product_id)
  var group = List<ShownProduct>()
  for at, product in range {
    invariant is_group(group, verdict, range[..at], judged)

    batches = by_product.get(product.id) else continue
    prove every one in batches { judged.has(one) and one.product_id == product.id }
    prove every one in judged {
      if one.product_id == product.id { batches.has(one) }
    }

    prove (verdicts.worst(batches) == verdict) == belongs_under(verdict, product, judged)
    if verdicts.worst(batches) != verdict { continue }
    shown = ShownProduct { product, batches: batches.map(each => show(each, names)) }
    prove shown.shows(judged)
    group.push(shown)
  }

  group
}

fn show(one: Judged, names: Names) -> ShownBatch {
  claim result.shows(one)

  ShownBatch {
    id: one.batch_id,
    verdict: one.verdict(),
    warnings: one.warnings.map(warning => names.word(warning)),
  }
}

// ## At the others

data Wanted is http.Query { product_id: Int? = none }

// If it has unsuitable batches too, the customer has to ask for one of these by its number.
data Offer { product: Product, batch_ids: List<Int>, has_unsuitable_batches: Bool }
data Alternative { branch: Branch, products: List<Offer> }
data Alternatives is Json { day: Date, avoid: List<Allergen>, branches: List<Alternative> }

// It has some batches. They're the product's that have no warnings, and it says if there are
// others.
spec fn Offer.is_true_to(self, judged: [Judged]) -> Bool {
  has_suitable = every id: Int {
    @batch_ids.has(id) == any one in judged {
      one.batch_id == id and one.product_id == @product.id and one.warnings.is_empty()
    }
  }

  is_mixed = any one in judged {
    one.product_id == @product.id and not one.warnings.is_empty()
  }

  has_suitable and not @batch_ids.is_empty() and @has_unsuitable_batches == is_mixed
}

// Nothing unsuitable is offered, and nothing suitable in the range is left out.
spec fn are_offers(offers: [Offer], range: [Product], judged: [Judged]) -> Bool {
  has_all = every product in range, one in judged {
    if one.product_id == product.id and one.warnings.is_empty() {
      any offer in offers { offer.product == product }
    }
  }

  has_all and every offer in offers { range.has(offer.product) and offer.is_true_to(judged) }
}

// It goes by the verdicts from that branch's own records, for what this customer avoids.
spec fn Alternative.is_vouched_for(self, avoid: [Allergen]) -> Bool {
  not @products.is_empty() and any records.judge(_, judged_at, _, avoided) returned judged {
    judged_at == @branch.id
      and avoided == avoid
      and every offer in @products { offer.is_true_to(judged) }
  }
}

fn find_alternatives(
  _: SignedIn<Text>,
  edit tx: Tx,
  branch_id: Int,
  question: Question,
  wanted: Wanted,
  request: http.Request,
) -> Alternatives {
  claim if succeeds {
    every each in result.branches { each.is_vouched_for(question.avoid) }
  }

  refuse_other_names(request, ["avoid", "day", "product_id"])
  here = error.found(branches.find(edit tx, branch_id))
  day = question.day else here.day_at(Clock.now())
  range: List<Product> = match wanted.product_id {
    some(id) => [error.check_field("product_id", products.find(edit tx, id), "isn't a product")]
    none => products.by_name(edit tx)
  }

  var found = List<Alternative>()
  for branch in branches.other_than(edit tx, here) {
    batches = records.for_sale(edit tx, branch.id, day)
      .filter(batch => wanted.product_id is none or wanted.product_id == batch.product_id)
    offers = offers_of(range, records.judge(edit tx, branch.id, batches, question.avoid))
    if not offers.is_empty() { found.push(Alternative { branch, products: offers }) }
  }

  Alternatives { day, avoid: question.avoid, branches: found }
}

fn offers_of(range: [Product], judged: [Judged]) -> List<Offer> {
  claim are_offers(result, range, judged)

  by_product = judged.group_by(each => each.product_id)
  var offers = List<Offer>()
  for at, product in range {
    invariant are_offers(offers, range[..at], judged)

    batches = by_product.get(product.id) else continue
    prove every one in batches { judged.has(one) and one.product_id == product.id }
    prove every one in judged {
      if one.product_id == product.id { batches.has(one) }
    }

    batch_ids = verdicts.suitable_ids(batches)
    if batch_ids.is_empty() { continue }
    offer = Offer {
      product,
      batch_ids,
      has_unsuitable_batches: verdicts.worst(batches) is not :no_recorded_contact,
    }

    prove offer.is_true_to(judged)
    offers.push(offer)
  }

  offers
}
