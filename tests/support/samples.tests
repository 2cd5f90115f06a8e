// Inputs that several tests try.

import drawing { Label, Problem, Transform }
import random { Rng }
import /test/support/building { black }

// Each has the problem that it's refused for.
pub fn bad_labels() -> List<(Label, Problem)> {
  [
    (black("ab\tc"), :bad_character('\t', 3)),
    (black("é→Ω"), :bad_character('→', 2)),
    (Label { ..black("e\u{301}"), size: 0 }, :bad_character('\u{301}', 2)),
    (black("a\nb\r\n"), :bad_character('\r', 4)),
    (Label { ..black("\u{a0}"), opacity: 0 }, :bad_character('\u{a0}', 1)),
    (Label { ..black("a"), size: -1 }, :bad_number("size")),
    (Label { ..black("a"), size: 1e39 }, :bad_number("size")),
    (Label { ..black("a"), angle: F64.nan() }, :bad_number("angle")),
    (Label { ..black(""), opacity: 2 }, :bad_number("opacity")),
    (black("a", F64.infinity(), 0), :bad_number("at")),
    (black("a", 0, F64.nan()), :bad_number("at")),
  ]
}

pub fn any_factor(edit rng: Rng) -> F64 {
  (1 + rng.float() * 9) * 10.0.powi(rng.between(-4, 4)) * if rng.chance(0.3) { -1 } else { 1 }
}

pub fn any_transform(edit rng: Rng) -> Transform {
  match rng.below(5) {
    0 => Transform.translate(any_factor(edit rng) * 100, any_factor(edit rng) * 100)
    1 => Transform.rotate(rng.float() * 360)
    2 => Transform.skew(rng.float() * 80)
    3 => Transform.rotate(rng.float() * 360).then(Transform.scale(any_factor(edit rng), 1))
    else => Transform.scale(any_factor(edit rng), any_factor(edit rng))
  }
}
