use stet_restock::{allocate, Store};

fn main() -> Result<(), Box<dyn std::error::Error>> {
    let steady = Store {
        daily_sales: vec![vec![0.0, 1.0]], // It sells 1 unit every day.
        delivery: vec![0.0, 0.5, 0.5],     // Its next delivery comes after one day or two.
        shelf_limit: 12,
        stock: 2,
        arrival: vec![],    // What it's sent is on the shelf at once.
        display_minimum: 0, // It has no minimum.
    };

    // This one sells nothing on three days in four, and 4 units on the other.
    let lumpy = Store { daily_sales: vec![vec![3.0, 0.0, 0.0, 0.0, 1.0]], ..steady.clone() };

    let (supply, case_size) = (1, 4);
    let mut cases = [0; 2];
    let plan = allocate(&[steady, lumpy], supply, case_size, &mut cases)?;

    println!("cases: {cases:?}, left over: {}", plan.leftover);
    for (name, outlook) in ["steady", "lumpy"].iter().zip(&plan.outlooks) {
        let (before, after) = (outlook.lost_sales_before, outlook.lost_sales_after);
        println!("{name}: lost sales go from {before} to {after}");
    }
    Ok(())
}
