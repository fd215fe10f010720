// Lengths that are exactly at the limit for pruning, where rounding could give the wrong answer.

// A length that's exactly a ratio times a width.
pub data Tie { length: Int, width: Int, ratio: F64 }

// Every such tie for a ratio of up to 5 with three decimal places, and an odd width of up to 125.
pub fn ties() -> List<Tie> {
  var found = List<Tie>()
  for width in 1..=125 by 2 {
    for thousandths in 1..=5000 {
      if thousandths * width % 1000 == 0 {
        ratio = "{thousandths / 1000}.{(thousandths % 1000).zero_pad(3)}".to_float()
          else panic("it's a number")
        found.push(Tie { length: thousandths * width / 1000, width, ratio })
      }
    }
  }

  found
}

pub fn Tie.clearance(self) -> F64 { F64(@width + 1) / 2.0 }
