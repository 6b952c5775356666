// Places the pieces of one run between its two blocks. Every length and depth is in millimetres.
import ./units { Length, Millimetres }

// The depths of a run's two blocks, once they're known to be in order.
pub data Span { top: Millimetres, bottom: Millimetres } where top < bottom

pub fn Span.length(self) -> Length {
  claim @top + result == @bottom

  @bottom - @top
}

// A piece's corrected depths, and the lost core between it and the piece or block above it.
pub data Placed { lost_above: Int, top: Int, bottom: Int }

pub fn Placed.length(self) -> Int {
  claim @top + result == @bottom

  @bottom - @top
}

// A corrected run. `lost_below` is the lost core just above the bottom block.
pub type Placement {
  pub readonly span: Span,
  pub readonly pieces: List<Placed>,
  pub readonly lost_below: Int,
}
  // Every piece lies between the run's blocks.
  claim every piece in @pieces { @span.top <= piece.top <= piece.bottom <= @span.bottom }

  // The pieces keep their order and never overlap.
  claim every j in 0..@pieces.size {
    every i in 0..j { @pieces[i].bottom <= @pieces[j].top }
  }

  // The pieces and the lost core add up to the distance between the blocks.
  claim @pieces.sum(piece => piece.bottom - piece.top + piece.lost_above) + @lost_below
    == @span.bottom - @span.top

  // The lost core is exactly the space that the pieces leave.
  claim every i, piece in @pieces { piece.lost_above == piece.top - reached(@span, @pieces[..i]) }
  claim @lost_below == @span.bottom - reached(@span, @pieces)

// The lost core above the piece with this index, or at the bottom if there's no such piece.
pub spec fn Placement.lost_at(self, place: Int) -> Int {
  if 0 <= place < @pieces.size { @pieces[place].lost_above } else { @lost_below }
}

// The depth at which these pieces end.
spec fn reached(span: Span, pieces: [Placed]) -> Int {
  if pieces.size == 0 { span.top } else { pieces[pieces.size - 1].bottom }
}

// Lays pieces down from the top block, with `lost_above[i]` of lost core above piece i. Any length
// that's left over is lost core at the bottom of the run.
pub fn Placement.stack(span: Span, lengths: [Millimetres], lost_above: [Millimetres]) -> Placement {
  proved require lost_above.size == lengths.size
  proved require lengths.sum() + lost_above.sum() <= span.bottom - span.top
  claim result.span == span and result.pieces.size == lengths.size
  claim every i, piece in result.pieces {
    piece.bottom - piece.top == lengths[i] and piece.lost_above == lost_above[i]
  }

  claim every i, piece in result.pieces {
    piece.bottom == span.top + lengths[..i + 1].sum() + lost_above[..i + 1].sum()
  }

  claim result.lost_below == span.bottom - span.top - lengths.sum() - lost_above.sum()

  var pieces = List<Placed>(), depth: Int = span.top
  for at, length in lengths {
    invariant pieces.size == at and depth == reached(span, pieces)

    // The depth reached is the top, plus all the core and the loss so far.
    invariant depth == span.top + lengths[..at].sum() + lost_above[..at].sum()

    top = depth + lost_above[at]
    depth = top + length
    pieces.push(Placed { lost_above: lost_above[at], top, bottom: depth })
  }

  Placement { span, pieces, lost_below: span.bottom - depth }
}

// Fits pieces that are at least as long as their run, by shrinking them all in proportion.
pub fn Placement.squeeze(span: Span, lengths: [Millimetres]) -> Placement {
  proved require lengths.sum() >= span.bottom - span.top
  claim result.span == span and result.pieces.size == lengths.size
  claim result.lost_below == 0 and every piece in result.pieces { piece.lost_above == 0 }
  claim every i, piece in result.pieces {
    is_fair_share(piece.bottom - piece.top, lengths[i], lengths.sum(), span.bottom - span.top)
  }

  // Each piece ends at its running total's share, so how the core above it is broken doesn't
  // matter.
  claim every i, piece in result.pieces {
    piece.bottom - span.top == lengths[..i + 1].sum() * span.length() / lengths.sum()
  }

  Placement.stack(span, shrink(lengths, span.length()), List.filled(lengths.size, 0))
}

// A shrunken piece is no longer than it was, and less than a millimetre from its exact share.
pub spec fn is_fair_share(share: Int, length: Int, measured: Int, target: Int) -> Bool {
  share <= length and -measured < share * measured - length * target < measured
}

fn shrink(lengths: [Millimetres], target: Length) -> List<Millimetres> {
  proved require lengths.sum() >= target
  claim result.size == lengths.size and result.sum() == target
  claim every i, share in result { is_fair_share(share, lengths[i], lengths.sum(), target) }
  claim every count in 0..=result.size {
    result[..count].sum() == lengths[..count].sum() * target / lengths.sum()
  }

  // What rounding takes from one piece is carried to the next, so that no millimetre goes missing.
  measured: Int = lengths.sum()
  var shares = List<Millimetres>(), carry = 0
  for at, length in lengths {
    invariant shares.size == at and 0 <= carry < measured
    invariant shares.sum() * measured + carry == target * lengths[..at].sum()
    invariant every count in 0..=at {
      shares[..count].sum() == lengths[..count].sum() * target / measured
    }

    due = length * target + carry
    shares.push(due / measured)
    carry = due % measured
  }

  shares
}
