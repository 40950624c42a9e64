// The switch's own values, for the tests that call a module directly.
import ./bulletins { Bulletin }

pub fn parsed(sample: Str) -> Frozen<Bulletin> {
  Frozen.of(bulletins.parse(sample) catch _ { panic("a bad sample") })
}
