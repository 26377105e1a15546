# restock

A library for a Rust planning job, which divides scarce cases among stores by the sales that each is
expected to save. SPEC.md describes it.
