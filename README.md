# Allergens Branch by Branch

An HTTP service on Postgres that finds the products that meet a customer's exclusions at one of a
bakery's shops. SPEC.md has the brief.
