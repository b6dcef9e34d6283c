// The four kinds of glass, and the ten blends that light makes through two of them.

pub type Symbol = heart | star | moon | ring

pub table Glass | symbol: Symbol | color: Literal {
  ruby          | :heart         | "#dc2f45"
  gold          | :star          | "#f5bb1d"
  cobalt        | :moon          | "#2f62dc"
  pearl         | :ring          | "#e6e6ee"
}

// No two glasses have the same symbol or the same color.
claim every a: Glass {
  every b: Glass { a == b or (a.symbol != b.symbol and a.color != b.color) }
}

// The glasses mix as paints do, so that a blend can be guessed from its color. A blend lists its
// glasses in a fixed order, which says nothing about the sheets that they're in.
pub table Blend | first: Glass | second: Glass | color: Literal {
  crimson       | :ruby        | :ruby         | "#c4162f"
  orange        | :ruby        | :gold         | "#f4711c"
  violet        | :ruby        | :cobalt       | "#9340c8"
  pink          | :ruby        | :pearl        | "#f79ab8"
  amber         | :gold        | :gold         | "#f0b400"
  green         | :gold        | :cobalt       | "#27a557"
  cream         | :gold        | :pearl        | "#f8ec96"
  navy          | :cobalt      | :cobalt       | "#1c44b4"
  sky           | :cobalt      | :pearl        | "#7cc4f6"
  white         | :pearl       | :pearl        | "#f4f3f8"
}

claim every a: Blend {
  every b: Blend { a == b or a.color != b.color }
}

pub table mix(a: Glass, b: Glass) -> Blend {
  :ruby   | :ruby   => :crimson
  :ruby   | :gold   => :orange
  :ruby   | :cobalt => :violet
  :ruby   | :pearl  => :pink
  :gold   | :ruby   => :orange
  :gold   | :gold   => :amber
  :gold   | :cobalt => :green
  :gold   | :pearl  => :cream
  :cobalt | :ruby   => :violet
  :cobalt | :gold   => :green
  :cobalt | :cobalt => :navy
  :cobalt | :pearl  => :sky
  :pearl  | :ruby   => :pink
  :pearl  | :gold   => :cream
  :pearl  | :cobalt => :sky
  :pearl  | :pearl  => :white
}

// Two pairs make the same blend just when they're the same glasses, in either order.
pub proof fn a_blend_identifies_one_pair(a: Glass, b: Glass, c: Glass, d: Glass) {
  claim (mix(a, b) == mix(c, d)) == ((a == c and b == d) or (a == d and b == c))
}

// The two glasses that a blend lists are the ones that make it.
claim every blend: Blend { mix(blend.first, blend.second) == blend }

// So a blend lists the same two in the same order, whichever sheet supplies which.
pub proof fn a_blend_hides_its_sheets(front: Glass, back: Glass) {
  spec blend = mix(front, back)
  claim blend == mix(back, front)
  claim (blend.first, blend.second)
    == if Int(front) <= Int(back) { (front, back) } else { (back, front) }
}

pub fn Blend.has(self, glass: Glass) -> Bool {
  claim result == any other: Glass { mix(glass, other) == self }

  glass == @first or glass == @second
}

// Whether it's the same glass twice.
pub fn Blend.is_plain(self) -> Bool { @first == @second }
