// What the bakery sells. A product is only a name, since its allergens depend on the batch.
import json { Json }
import sql { Row }
import server/db { Page, Tx }
import server/http { Created, SignedIn }
import server/verbs { Verbs }
import ./access { Manager }
import ./api { Added, Name, Paging }

pub fn add_routes(edit router: http.Router<Text>) {
  router.read("GET /products", list_products)
  router.change("POST /products", add_product)
}

pub data Product is Json, Row { id: Int, name: Text }

pub fn find(edit tx: Tx, id: Int) -> Product? { tx.find<Product>(access.products(), id) }

pub fn by_name(edit tx: Tx) -> List<Product> {
  tx.all<Product>("select * from {access.products()} order by name")
}

fn list_products(_: SignedIn<Text>, paging: Paging) -> Page<Product> {
  db.page<Product>(access.products(), "id", paging.page())
}

data NewProduct is Json { name: Name }

fn add_product(manager: Manager, edit tx: Tx, new: NewProduct) -> Created<Added> {
  taken = tx.all<Text>("select name from {access.products()}")
  api.add_named(edit tx, new.name, taken, """
    insert into {access.editable_products(manager)} (name) values ({new.name})
    on conflict (name) do nothing returning id
    """)
}
