// The sequence, divided into pieces. It starts with a free piece for each bout, from which families
// are cut. The rests between the bouts never change.
import ./span { Span, joined }

pub data Piece { span: Span, family: Size? = none, is_rest: Bool = false }
  where family is none or not is_rest

pub fn Piece.is_free(self) -> Bool { @family is none and not @is_rest }

pub type Layout {
  pub readonly size: Size,
  pub readonly pieces: List<Piece>,
  // For each family, a member that all of its others are repeats of.
  pub readonly centers: List<Span> = [],
}
  claim tiles(@pieces, @size)

spec fn tiles(pieces: [Piece], size: Int) -> Bool {
  if pieces.is_empty() { return size == 0 }
  pieces[0].span.start == 0
    and pieces[pieces.size - 1].span.end == size
    and every i in 1..pieces.size { pieces[i - 1].span.end == pieces[i].span.start }
}

// The rests have to be in order.
pub fn Layout.new(size: Size, rests: [Span] = []) -> Layout {
  require every rest in rests { rest.end <= size }
  require every i in 1..rests.size { rests[i - 1].end <= rests[i].start }

  claim result.size == size

  var pieces = List<Piece>(), start = 0
  for rest in rests {
    if start < rest.start { pieces.push(Piece { span: Span { start, end: rest.start } }) }
    pieces.push(Piece { span: rest, is_rest: true })
    start = rest.end
  }

  if start < size { pieces.push(Piece { span: Span { start, end: size } }) }
  Layout { size, pieces }
}

pub fn Layout.piece_at(self, frame: Size) -> Piece {
  @pieces[@pieces.partition_point(piece => piece.span.end <= frame)]
}

pub fn Layout.members(self, family: Size) -> List<Span> {
  @pieces.filter(piece => piece.family == family).map(piece => piece.span)
}

pub fn Layout.free_regions(self, min_length: Int) -> List<Span> {
  @pieces
    .filter(piece => piece.is_free() and piece.span.length() >= min_length)
    .map(piece => piece.span)
}

// The runs of pieces that pass a test. A rest is never included.
pub fn Layout.regions(self, is_included: fn(Piece) -> Bool) -> List<Span> {
  joined(@pieces.filter(piece => not piece.is_rest and is_included(piece)).map(piece => piece.span))
}

// All of the family's frames have to be free.
pub fn Layout.add_family(edit self, center: Span, repeats: [Span]) {
  claim @size == old @size

  @centers.push(center)
  @set_family(@centers.size - 1, center, repeats)
}

// Replaces a family's members. The new ones' frames have to be free, or the family's own.
pub fn Layout.set_family(edit self, family: Size, center: Span, repeats: [Span]) {
  claim @size == old @size

  @release(family)
  @centers[family] = center
  @cut_out(center, family)
  for span in repeats { @cut_out(span, family) }
}

// Frees a family's frames. The later families move up to fill its place.
pub fn Layout.remove_family(edit self, family: Size) {
  claim @size == old @size

  @release(family)
  _ = @centers.remove(family)
  for edit piece in @pieces {
    if piece.family is some(other) and other > family { piece.family = other - 1 }
  }
}

// Frees a family's pieces, and joins each to any free piece beside it.
fn Layout.release(edit self, family: Size) {
  claim @size == old @size

  for at in reverse 0..@pieces.size {
    if @pieces[at].family == family { @pieces[at].family = none }
    if at + 1 < @pieces.size and @pieces[at].is_free() and @pieces[at + 1].is_free() {
      @dissolve(at + 1, @pieces[at + 1].span.end)
    }
  }
}

fn Layout.cut_out(edit self, span: Span, family: Size) {
  claim @size == old @size

  at = @pieces.find_where(piece => piece.is_free() and piece.span.contains(span))
    else panic("a family is only made of free frames")

  whole = @pieces[at].span
  @pieces[at] = Piece { span, family }
  if span.end < whole.end {
    @pieces.insert(at + 1, Piece { span: Span { start: span.end, end: whole.end } })
  }

  if whole.start < span.start {
    @pieces.insert(at, Piece { span: Span { start: whole.start, end: span.start } })
  }
}

// Whether there's a piece at this position that may take in frames, as a rest may not.
pub fn Layout.can_grow(self, at: Int) -> Bool { 0 <= at < @pieces.size and not @pieces[at].is_rest }

// Removes a free piece, and extends its neighbors to meet at the boundary.
pub fn Layout.dissolve(edit self, at: Size, boundary: Size) {
  require at < @pieces.size, @pieces[at].span.start <= boundary <= @pieces[at].span.end
  require @can_grow(at - 1) or boundary == @pieces[at].span.start
  require @can_grow(at + 1) or boundary == @pieces[at].span.end

  claim @size == old @size

  if at > 0 {
    span = Span { start: @pieces[at - 1].span.start, end: boundary }
    resize(edit @pieces[at - 1], span, edit @centers)
  }

  if at + 1 < @pieces.size {
    span = Span { start: boundary, end: @pieces[at + 1].span.end }
    resize(edit @pieces[at + 1], span, edit @centers)
  }

  _ = @pieces.remove(at)
}

fn resize(edit piece: Piece, span: Span, edit centers: [Span]) {
  if piece.family is some(family) and centers[family] == piece.span { centers[family] = span }
  piece.span = span
}
