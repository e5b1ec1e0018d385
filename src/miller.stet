// Miller indices, which name a reflection.

// No search gets near these bounds. They keep sums of indices from overflowing.
pub type Index = Int where -1_000_000_000 <= it <= 1_000_000_000

pub data Hkl { h: Index, k: Index, l: Index }

pub Hkl is Shown {
  fn text(self) -> Text { "{@h} {@k} {@l}" }
}

pub fn hkl(h: Index, k: Index, l: Index) -> Hkl { Hkl { h, k, l } }

// 0 0 0 is the beam itself, and names no planes.
pub spec fn Hkl.is_origin(self) -> Bool { @h == 0 and @k == 0 and @l == 0 }

expect "{hkl(1, -10, 0)}" == "1 -10 0"
