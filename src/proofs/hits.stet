// Each hit of a new transmitter comes from just one choice of the others.
part of hits

// Whether this is a hit that the new transmitter has with just x and y, in that order.
spec fn TwoSignalHit.is_from(self, new: Carrier, x: Carrier, y: Carrier) -> Bool {
  (f, a, b) = (new.frequency, x.frequency, y.frequency)
  mix = if @is_sum { 2 * @a + @b } else { 2 * @a - @b }
  a != b
    and (((@a == f and @b == a and @on == b) and lands_on(mix, y))
      or ((@a == a and @b == f and @on == b) and lands_on(mix, y))
      or ((@a == a and @b == b and @on == f) and lands_on(mix, new)))
}

spec fn ThreeSignalHit.is_from(self, new: Carrier, x: Carrier, y: Carrier, z: Carrier) -> Bool {
  (f, a, b, c) = (new.frequency, x.frequency, y.frequency, z.frequency)
  if a == b or a == c or b == c { return false }

  if @is_sum {
    has_new = @a == min(f, a) and @b == min(max(f, a), b) and @c == max(f, b)
    return (a < b and has_new and @on == c and lands_on(a + b + f, z))
      or (a < b < c and (@a == a and @b == b and @c == c and @on == f) and lands_on(a + b + c, new))
  }

  ((@a == min(f, a) and @b == max(f, a) and @c == b and @on == c) and lands_on(f + a - b, z))
    or (a < b and (@a == a and @b == b and @c == f and @on == c) and lands_on(a + b - f, z))
    or (a < b and (@a == a and @b == b and @c == c and @on == f) and lands_on(a + b - c, new))
}

// Whether it comes from some of the others whose indexes are before these.
spec fn TwoSignalHit.is_before(self, new: Carrier, others: [Carrier], i: Int, j: Int) -> Bool {
  any p in 0..others.size {
    any q in 0..others.size {
      (p < i or (p == i and q < j)) and @is_from(new, others[p], others[q])
    }
  }
}

spec fn ThreeSignalHit.is_before(
  self,
  new: Carrier,
  others: [Carrier],
  i: Int,
  j: Int,
  k: Int,
) -> Bool {
  any p in 0..others.size {
    any q in 0..others.size {
      any r in 0..others.size {
        (p < i or (p == i and (q < j or (q == j and r < k))))
          and @is_from(new, others[p], others[q], others[r])
      }
    }
  }
}

proof fn three_signal_source(hit: ThreeSignalHit, new: Carrier, others: [Carrier]) {
  require are_apart(others + [new])
  claim (hit.is_real(others + [new]) and hit.involves(new.frequency))
    == hit.is_before(new, others, others.size, 0, 0)
}
