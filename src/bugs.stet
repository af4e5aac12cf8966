// Marks the places that the code can't reach.

// Unlike a plain panic, a call of this only passes `stet prove` if it's proved never to happen.
pub fn ruled_out(why: Str) -> never {
  proved require false

  panic("{why}")
}
