//! A small planning job, which has five cases of four units for three stores.
use std::error::Error;
use stet_restock::{allocate, demand_before_delivery, lost_sales_if_sent, Store};

fn main() -> Result<(), Box<dyn Error>> {
    // Of the last 20 days, how many sold 0, 1, 2… units. Both average one unit a day.
    let steady = vec![5.0, 10.0, 5.0];
    let lumpy = vec![16.0, 0.0, 0.0, 0.0, 2.0, 0.0, 2.0];

    // The probability that the next delivery comes after 0, 1, 2… days.
    let on_time = vec![0.0, 0.0, 0.0, 0.9, 0.1];
    let often_late = vec![0.0, 0.0, 0.0, 0.4, 0.2, 0.2, 0.1, 0.1];

    let store = |sales: &[f64], delivery: &[f64]| Store {
        daily_sales: vec![sales.to_vec()],
        delivery: delivery.to_vec(),
        shelf_limit: 16,
        stock: 2,
        arrival: vec![],
        display_minimum: 0,
    };
    let names = ["steady", "lumpy", "lumpy, late"];
    let stores = [store(&steady, &on_time), store(&lumpy, &on_time), store(&lumpy, &often_late)];

    let mut cases = [0; 3];
    let plan = allocate(&stores, 5, 4, &mut cases)?;
    println!("store        cases  lost before  lost after  shortage");
    for ((name, cases), outlook) in names.iter().zip(cases).zip(&plan.outlooks) {
        println!(
            "{name:<11}  {cases:>5}  {:>11.3}  {:>10.3}  {:>7.1}%",
            outlook.lost_sales_before,
            outlook.lost_sales_after,
            100.0 * outlook.shortage_probability,
        );
    }
    println!("left over: {}", plan.leftover);

    let mut probabilities = [0.0; 10];
    let tail = demand_before_delivery(&stores[1], &mut probabilities)?;
    println!("chance that lumpy is asked for 10 or more: {:.1}%", 100.0 * tail.probability);

    // The same store, if its cases spend one or two days on the road.
    let distant = Store { arrival: vec![0.0, 0.5, 0.5], ..stores[1].clone() };
    let mut lost = [0.0; 9];
    let early = lost_sales_if_sent(&distant, &mut lost)?.early_loss;
    println!("with 8 units on the road, it loses {:.3}, and {early:.3} of that early", lost[8]);
    Ok(())
}
