//! What the test files share.
#![allow(dead_code)] // Each of those files is a crate of its own, and uses only some of this.

pub mod model;
pub mod random;
pub mod stores;
