#!/bin/sh
# Builds the crate, and runs the Rust caller's tests. It runs in the package's folder.
set -eu

stet build --lib rust restock.stet -o dist/rust
cargo test --offline --quiet --release --manifest-path hosts/rust/Cargo.toml
cargo run --offline --quiet --release --manifest-path hosts/rust/Cargo.toml | diff hosts/rust/expected.txt -

# README.md's example has to be the one in examples/, and print what README.md shows.
readme_block() { sed -n "/^\`\`\`$1\$/,/^\`\`\`\$/p" README.md | sed '1d;$d'; }
readme_block rust | diff hosts/rust/examples/one_case.rs -
printed=$(cargo run --offline --quiet --release --manifest-path hosts/rust/Cargo.toml --example one_case)
[ "$printed" = "$(readme_block text)" ] || { echo "README.md's example now prints: $printed"; exit 1; }
