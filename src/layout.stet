// Where things go on a puzzle sheet and on its answer, in millimeters.
import ./pen { Frame }

pub const left = 12.0
pub const width = 186.0

pub const horn_frame = Frame { left, top: 28.0, width, height: 103.0 }
pub const staff_frame = Frame { left, top: 134.0, width, height: 30.0 }

// The foot of the page is a grid of three by three. Words take up the last two cells.
pub const panel_count = 7

pub fn panel(index: Int) -> Frame {
  Frame {
    left: left + F64(index % 3) * 63.5,
    top: 168.0 + F64(index / 3) * 40.0,
    width: 59.0,
    height: 37.0,
  }
}

pub fn under_label(frame: Frame) -> Frame {
  Frame { ..frame, top: frame.top + 4.5, height: frame.height - 4.5 }
}
