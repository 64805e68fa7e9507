// Whether a station has broken off short of a session, and has had no session since.
import ./overlap { Ledger }
import ./spans { Second, Span }

pub type Breaks {
  judged: Size = 0,  // How many of its pieces are known to be sessions, or to have ended as scraps.
  pub readonly has_broken_off: Bool = false,
}

pub fn Breaks.new() -> Breaks { Breaks {} }

// Takes in the station's new pieces. Both ends have reported all that came before `through`.
pub fn Breaks.catch_up(edit self, ledger: Ledger, station: Int, through: Second) {
  pieces = ledger.pieces(station)
  while pieces.all.get(@judged) is some(piece) {
    if pieces.rule.is_session(piece.length) {
      @has_broken_off = false
    } else {
      gap = Span { from: piece.end(), to: piece.end() + pieces.rule.max_gap + 1 }
      if through < gap.to { return }  // The scrap may yet go on.
      if ledger.wasted_seconds(station, gap) == gap.seconds() { @has_broken_off = true }
    }

    @judged += 1
  }
}
