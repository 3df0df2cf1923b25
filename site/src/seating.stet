// Where each mouse is drawn, in the units of the picture of the boot.
import ./boot { Boot, Resident, bed_count }

pub const picture_width = 800.0
pub const picture_height = 720.0
pub const bed_width = 114.0
pub const bed_height = 110.0

// How many beds are on each floor, from the sole up.
const floors = [5, 5, 2, 2, 2]

// The part of the picture that's beside the boot's leg.
const outside_left = 392.0
const outside_width = 396.0
const outside_height = 116.0
pub const retiring_top = 112.0
pub const waiting_top = 262.0

pub type Area = in_bed | waiting | retiring
pub data Spot { x: F64, y: F64, scale: F64 = 1.0 }
pub data Seat { resident: Resident, area: Area, spot: Spot }

pub const beds: List<Spot> = lay_out_beds()

fn lay_out_beds() -> List<Spot> {
  var spots = List<Spot>()
  for floor, count in floors {
    for column in 0..count {
      spots.push(Spot { x: 92.0 + F64(column) * bed_width, y: 524.0 - F64(floor) * bed_height })
    }
  }

  spots
}

// The oldest mice have the beds, and the youngest wait outside if there aren't enough.
pub fn seats(boot: Boot) -> List<Seat> {
  (retiring, staying) = (boot.retiring(), boot.staying())
  boot.residents.map(resident => match staying.find(resident.id) {
    some(at) if at < bed_count => Seat { resident, area: :in_bed, spot: beds[at] }
    some(at) => {
      spot = in_crowd(at - bed_count, boot.beds_short(), waiting_top)
      Seat { resident, area: :waiting, spot }
    }
    none => {
      at = retiring.find(resident.id) else panic("a mouse is neither staying nor retiring")
      Seat { resident, area: :retiring, spot: in_crowd(at, retiring.size, retiring_top) }
    }
  })
}

// The mice shrink as their crowd grows, and stand in two rows once there are more than six.
fn in_crowd(at: Int, count: Int, top: F64) -> Spot {
  rows = if count > 6 { 2 } else { 1 }
  columns = count.ceil_div(rows)
  fit = min(outside_width / F64(columns) / bed_width, outside_height / F64(rows) / bed_height)
  scale = min(fit, 0.9)
  (width, height) = (bed_width * scale, bed_height * scale)
  Spot {
    x: outside_left + (outside_width - F64(columns) * width) / 2.0 + F64(at % columns) * width,
    y: top + outside_height - F64(rows - at / columns) * height,
    scale,
  }
}

expect beds.size == bed_count

test "a crowd of any size stays in its part of the picture" {
  count = each(1..=16)
  for at in 0..count {
    spot = in_crowd(at, count, waiting_top)
    expect 391.9 < spot.x and spot.x + spot.scale * bed_width < 788.1
    expect 261.9 < spot.y and spot.y + spot.scale * bed_height < 378.1
  }
}
