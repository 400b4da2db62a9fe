// A search's reply, as the tests read it.
import json { Json }
import server/scenarios { Reply }
import ./hazards { Allergen }

pub data Named { id: Int }
pub data Via { equipment: Named, at: Text, earlier_batch: Named, source_batch: Named }
pub data Component { used_at: Text, batch: Named, source_batch: Named }

pub data Warning {
  reason: Text,
  allergen: Allergen?,
  ingredient: Named,
  component: Component?,
  via: Via?,
}

pub data ShownBatch { id: Int, verdict: Text, warnings: List<Warning> }
pub data ShownProduct is Json { product: Named, batches: List<ShownBatch> }

// The worst comes first.
pub const groups: [Str] = ["contains", "possibly_exposed", "no_recorded_contact"]

pub fn products_under(reply: Reply, group: Str) -> List<ShownProduct> {
  json.decode<List<ShownProduct>>(reply.json_at(group))
}

pub fn batch_in(reply: Reply, batch_id: Int) -> ShownBatch {
  groups
      .flat_map(group => products_under(reply, group))
      .flat_map(product => product.batches)
      .first_where(batch => batch.id == batch_id)
    else panic("the search should list the batch")
}
