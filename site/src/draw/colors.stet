// The canvases' colors. Those that the rest of the page shares are in style.css too.

pub const night = "#0c111d"
pub const panel = "#151c2e"
pub const raised = "#212a42"
pub const line = "#323c58"
pub const ink = "#eef1f8"
pub const dim = "#9aa6c3"
pub const amber = "#ffc857"
pub const red = "#ff5a5f"
pub const complaint = "#ffb0b3"
pub const green = "#3ddc97"

// None of these is a signal's red or green.
const couriers: List<Literal> = [
  "#6cc5ff", "#c9a2ff", "#ff9ed2", "#ffab70", "#7be8f0", "#9fb0ff", "#f1e9a0", "#e8b9a8",
]

pub fn courier(index: Size) -> Literal { couriers[index % couriers.size] }

// `color` is written as #rrggbb.
pub fn faded(color: Str, opacity: F64) -> Text {
  "{color}{(opacity * 255.0).to_int_clamped(0, 255).hex(2)}"
}
