/// Draws the same numbers on every run.
pub struct Random(u64);

impl Random {
    pub fn new() -> Self {
        Random(1)
    }

    pub fn below(&mut self, n: u32) -> u32 {
        self.0 = self.0.wrapping_mul(6364136223846793005).wrapping_add(1442695040888963407);
        (self.0 >> 33) as u32 % n
    }
}
