// Works out how many campers each tap serves.
import parallel
import ./catchments { Catchments, Ground }
import ./plan { Camp }
import ./runs { Rows, covers, each_within, region_at, regions_are_the_runs }
import ./shares

pub data Crowd { campers: Int = 0, far_campers: Int = 0 }

// The part of a camping area that one tap serves.
type Piece { tap: u32, ground: Ground = Ground {} }

// Returns each tap's crowd. An area's campers are spread evenly over its pixels in the site.
pub fn expected(catchments: Catchments, camps: [Camp], reach: i128) -> List<Crowd> {
  require camps.size == catchments.camps.size

  // Every camper is counted once.
  claim result.sum(crowd => crowd.campers) == camps.sum(camp => camp.campers)

  // A tap gets no more campers than there are in the areas that it serves a part of.
  claim result.size == catchments.taps.size
  claim every tap in 0..result.size {
    0 <= result[tap].far_campers <= result[tap].campers <= campers_near(catchments, camps, tap)
  }

  var crowds = List.filled(catchments.taps.size, Crowd {})
  camp_pieces = parallel.map(catchments.camps, area => pieces_of(catchments, area, reach))
  for i, camp in camps {
    invariant every tap in 0..crowds.size {
      0
        <= crowds[tap].far_campers
        <= crowds[tap].campers
        <= campers_near(catchments, camps[..i], tap)
    }

    if camp.campers > 0 { add_campers(camp.campers, camp_pieces[i], edit crowds) }
  }

  crowds
}

// The pieces are in the order that their first pixels are read, which settles ties between shares.
fn pieces_of(catchments: Catchments, area: Rows, reach: i128) -> List<Piece> {
  claim every piece in result {
    serves(catchments, piece.tap, area) and piece.ground.far_pixels <= piece.ground.pixels
  }

  var pieces = List<Piece>(), numbers = List.filled(catchments.taps.size, u32(0))
  for y in area.top..area.bottom() {
    invariant every piece in pieces {
      serves(catchments, piece.tap, area) and piece.ground.far_pixels <= piece.ground.pixels
    }

    each_within(catchments.row(y), area.row(y), run => {
      prove covers(area.row(y), run.from) and region_at(catchments.row(y), run.from) == run.region
      edit number = numbers[run.region]
      if number == 0 {
        pieces.push(Piece { tap: run.region })
        number = u32(pieces.size)
      }

      pieces[number - 1].ground.add(run, y, catchments.taps[run.region], reach)
    })
  }

  pieces
}

fn add_campers(campers: u32, pieces: [Piece], edit crowds: [Crowd]) {
  proved require every piece in pieces { piece.ground.far_pixels <= piece.ground.pixels }
  claim crowds.sum(crowd => crowd.campers) == (old crowds).sum(crowd => crowd.campers) + campers

  // Only the pieces' taps get any, and none gets more than there are or loses any.
  claim every tap in 0..crowds.size {
    0
      <= crowds[tap].far_campers - (old crowds)[tap].far_campers
      <= crowds[tap].campers - (old crowds)[tap].campers
      <= if pieces.any(piece => piece.tap == tap) { campers } else { 0 }
  }

  counts = shares.split(campers, pieces.map(piece => piece.ground.pixels))
  for i, piece in pieces {
    invariant every tap in 0..crowds.size {
      0
        <= crowds[tap].far_campers - (old crowds)[tap].far_campers
        <= crowds[tap].campers - (old crowds)[tap].campers
        <= if pieces.any(piece => piece.tap == tap) { counts[..i].sum() } else { 0 }
    }

    edit crowd = crowds[piece.tap]
    crowd.campers += counts[i]
    (pixels, far_pixels) = (piece.ground.pixels, piece.ground.far_pixels)
    crowd.far_campers += (counts[i] * far_pixels + pixels / 2) / pixels
  }
}

// Whether some pixel of the area is in the tap's catchment.
pub spec fn serves(catchments: Catchments, tap: Int, area: Rows) -> Bool {
  any y in 0..catchments.grid.height {
    any x in 0..catchments.grid.width { covers(area.row(y), x) and catchments.tap_at(x, y) == tap }
  }
}

// The campers of all the areas that a tap serves a part of.
pub spec fn campers_near(catchments: Catchments, camps: [Camp], tap: Int) -> Int {
  last = camps.last() else return 0
  is_served = catchments.camps.get(camps.size - 1) is some(area) and serves(catchments, tap, area)
  campers_near(catchments, camps[..camps.size - 1], tap) + if is_served { last.campers } else { 0 }
}
