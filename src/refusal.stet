// Why a line was refused, and how the installer is told.

pub type Refusal = unknown_command | usage(form: Text) | bad_distance | levels_reversed

pub fn Refusal.message(self) -> Text {
  match self {
    :unknown_command => "unknown command; 'help' lists them"
    :usage(form) => "write it as: {form}"
    :bad_distance => "metres go from 0 to 1000, with up to 3 decimals, as in 2.5"
    :levels_reversed => "the lowest working level can't be above the full level"
  }
}
