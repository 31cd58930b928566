// What a scan of the whole table hands its lines to.
import ./line { Line }

pub trait Tally {
  // Returns false if the line's new amount would be too large, which ends the scan.
  count(edit self, line: Line) -> Bool

  // This is `earlier` once it has been handed these lines, in order.
  spec has_counted(self, earlier: Self, lines: [Line]) -> Bool
}
