// How wide a line of words can come out. A sheet carries no fonts, so a machine that lacks the ones
// that it names uses its own. These widths are those of DejaVu, a wide stand-in on Linux.

// In thousandths of the type's size: the characters from a space to ~, and then ’ and ·.
const serif: List<Int> = [
  318, 402, 460, 838, 636, 950, 890, 275, 390, 390, 500, 838, 318, 338, 318, 337, 636, 636, 636,
  636, 636, 636, 636, 636, 636, 636, 337, 337, 838, 838, 838, 536, 1000, 722, 735, 765, 802, 730,
  694, 799, 872, 395, 401, 747, 664, 1024, 875, 820, 673, 820, 753, 685, 667, 843, 722, 1028, 712,
  660, 695, 390, 337, 390, 838, 500, 500, 596, 640, 560, 640, 592, 370, 640, 644, 320, 310, 606,
  320, 948, 644, 602, 640, 640, 478, 513, 402, 644, 565, 856, 564, 565, 527, 636, 337, 636, 838,
  318, 318,
]

const sans: List<Int> = [
  318, 401, 460, 838, 636, 950, 780, 275, 390, 390, 500, 838, 318, 361, 318, 337, 636, 636, 636,
  636, 636, 636, 636, 636, 636, 636, 337, 337, 838, 838, 838, 531, 1000, 684, 686, 698, 770, 632,
  575, 775, 752, 295, 295, 656, 557, 863, 748, 787, 603, 787, 695, 635, 611, 732, 684, 989, 685,
  611, 685, 390, 337, 390, 838, 500, 500, 613, 635, 550, 635, 615, 352, 635, 634, 278, 278, 579,
  278, 974, 634, 612, 635, 635, 411, 521, 392, 634, 592, 818, 592, 592, 525, 636, 337, 636, 838,
  318, 318,
]

const bold_sans: List<Int> = [
  348, 456, 521, 838, 696, 1002, 872, 306, 457, 457, 523, 838, 380, 415, 380, 365, 696, 696, 696,
  696, 696, 696, 696, 696, 696, 696, 400, 400, 838, 838, 838, 580, 1000, 774, 762, 734, 830, 683,
  683, 821, 837, 372, 372, 775, 637, 995, 837, 850, 733, 850, 770, 720, 682, 812, 774, 1103, 771,
  724, 725, 457, 365, 457, 838, 500, 500, 675, 716, 593, 716, 678, 435, 716, 712, 343, 343, 665,
  343, 1042, 712, 687, 716, 716, 493, 595, 478, 712, 652, 924, 645, 652, 582, 712, 365, 712, 838,
  380, 380,
]

// In units of the type's size. The serif's italic is as wide as its upright.
pub fn width_of(words: Str, family: Str, weight: Str) -> F64 {
  widths = match (family.words().last() else "", weight) {
    ("serif", "normal") => serif
    ("sans-serif", "normal") => sans
    ("sans-serif", "bold") => bold_sans
    else => panic("this typeface hasn't been measured")
  }

  F64(words.char_list().sum(symbol => widths[place_of(symbol)])) / 1000.0
}

fn place_of(symbol: Char) -> Int {
  match symbol {
    ' '..='~' => Int(symbol) - 32
    '’' => 95
    '·' => 96
    else => panic("this character hasn't been measured")
  }
}

// Chromium sets the title 116.4 mm wide, in type of 9 mm.
expect (9.0 * width_of("Solo for Melting Trumpet", "serif", "normal") - 116.4).abs() < 0.5
