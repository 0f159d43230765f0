// How many rows may break a formula before it no longer counts as one.

// Beyond a fifth, the rows that break a formula are hardly a few exceptions.
pub type Percent = Decimal(2) where 0 <= it <= 20

pub data Tolerance { percent: Percent = 5 }

// The allowance is rounded up, so that a short file can have an exception too.
pub fn Tolerance.allows(self, breaks: Int, tested: Int) -> Bool {
  breaks <= (tested * @percent.units).ceil_div(10_000)
}

// Says whether a random sample has far more breaks than a tolerable formula would show by bad luck.
pub fn Tolerance.is_clearly_exceeded(self, breaks: Int, tested: Int) -> Bool {
  not @allows((breaks - 8) / 2, tested)
}

expect Tolerance {}.allows(5, 100) and not Tolerance {}.allows(6, 100)
expect Tolerance {}.allows(1, 10) and not Tolerance {}.allows(2, 10)
expect Tolerance { percent: 0 }.allows(0, 1000) and not Tolerance { percent: 0 }.allows(1, 1000)
