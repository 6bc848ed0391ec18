// A customer says what they'll accept as a substitute.
import json { Json }
import sql { Row }
import server/db { Tx }
import server/http
import server/row
import server/verbs { Verbs }
import ./access { Customer }
import ./substitutes { Exclusions, Policy }

pub fn add_routes(edit router: http.Router<Text>) {
  router.query("GET /preferences", of_customer)
  router.change("PUT /preferences", replace_preferences)
}

// `substitution` is the policy for a line that doesn't give its own.
pub data Preferences is Json, Row { substitution: Policy, exclusions: Exclusions }

pub fn of_customer(customer: Customer, edit tx: Tx) -> Preferences {
  row.required(tx.one<Preferences>("select * from {access.own_account(customer)}"))
}

fn replace_preferences(customer: Customer, edit tx: Tx, new: Preferences) {
  tx.must_change("""
    update {access.own_account(customer)} set
      substitution = {new.substitution},
      excluded_ingredients = {new.exclusions.ingredients}::text[],
      excluded_brands = {new.exclusions.brands}::text[],
      excluded_product_ids = {new.exclusions.product_ids}::bigint[]
    where id = {customer.user.id}
    """)
}
