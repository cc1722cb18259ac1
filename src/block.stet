// A reservation as the issuer holds it in memory. A crash loses this, and leaves only `reserved`,
// which is in the ledger too. It names its range, since an empty one at the end of a range would
// look just like one at the start of the next.
import ./numbers { Bound, Serial, Span }

pub type Block {
  pub readonly range_index: Size,
  pub readonly reserved: Span,
  pub readonly delivered: Bound,  // The numbers below this are known to have gone out.
  pub readonly next: Bound,       // Those from here up are known not to have.
}
  claim @reserved.first <= @delivered <= @next <= @reserved.end
  claim every method {
    @range_index == old @range_index and @reserved == old @reserved and @next >= old @next
  }

pub fn Block.new(range_index: Size, reserved: Span) -> Block {
  claim result.range_index == range_index and result.reserved == reserved
  claim result.next == reserved.first

  Block { range_index, reserved, delivered: reserved.first, next: reserved.first }
}

pub fn Block.peek(self) -> Serial? {
  claim (result is none) == (@next == @reserved.end)
  claim if result is some(number) { number == @next and @reserved.has(number) }

  if @next == @reserved.end { none } else { @next }
}

pub fn Block.used_count(self) -> Int { @next - @reserved.first }

// Moves past the next number, which is doubtful until it's confirmed.
pub fn Block.advance(edit self) {
  require @next < @reserved.end
  claim @next == old @next + 1 and @delivered == old @delivered

  @next += 1
}

// Notes that all the numbers passed so far have gone out.
pub fn Block.confirm(edit self) {
  claim @next == old @next and @doubtful().is_empty()

  @delivered = @next
}

// The numbers that were passed but not confirmed.
pub fn Block.doubtful(self) -> Span {
  claim every n: Int { result.has(n) == (@delivered <= n < @next) }
  claim result.end == @next

  Span { first: @delivered, end: @next }
}
