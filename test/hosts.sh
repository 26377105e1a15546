#!/bin/sh
# Builds the crate, and runs the Rust caller's tests. It runs in the package's folder.
set -eu

stet build --lib rust restock.stet -o dist/rust
cargo test --offline --quiet --release --manifest-path hosts/rust/Cargo.toml
cargo run --offline --quiet --release --manifest-path hosts/rust/Cargo.toml | diff hosts/rust/expected.txt -
