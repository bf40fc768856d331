// Works out how many campers each tap serves.
import parallel
import ./catchments { Catchments, Ground }
import ./plan { Camp }
import ./runs { Rows, covers, each_within, region_at, regions_are_the_runs }
import ./shares { Exact }

pub data Crowd { campers: Int = 0, far_campers: Int = 0 }

// Areas are shared out in such small fractions of a camper that it would take millions of areas for
// the errors to add up to one.
const one_camper = 1 << 24

// The part of a camping area that one tap serves.
type Piece { tap: u32, ground: Ground = Ground {} }

// Returns each tap's crowd. An area's campers are spread evenly over its pixels in the site.
pub fn expected(catchments: Catchments, camps: [Camp], reach: i128) -> List<Crowd> {
  require camps.size == catchments.camps.size

  // Every camper is counted once.
  claim result.sum(crowd => crowd.campers) == camps.sum(camp => camp.campers)

  // A tap gets no more campers than there are in the areas that it serves a part of.
  claim result.size == catchments.taps.size
  claim every tap in 0..result.size {
    0 <= result[tap].far_campers <= result[tap].campers <= campers_near(catchments, camps, tap)
  }

  var amounts = List.filled(catchments.taps.size, Exact {})
  camp_pieces = parallel.map(catchments.camps, area => pieces_of(catchments, area, reach))
  for i, camp in camps {
    invariant amounts.sum(amount => amount.all) == one_camper * camps[..i].sum(each => each.campers)
    invariant every tap in 0..amounts.size {
      0
        <= amounts[tap].far
        <= amounts[tap].all
        <= one_camper * campers_near(catchments, camps[..i], tap)
    }

    if camp.campers > 0 { add_campers(camp.campers, camp_pieces[i], edit amounts) }
  }

  shares.round(amounts, one_camper)
    .map(share => Crowd { campers: share.all, far_campers: share.far })
}

// The pieces are in the order that their first pixels are read.
fn pieces_of(catchments: Catchments, area: Rows, reach: i128) -> List<Piece> {
  claim every piece in result {
    serves(catchments, piece.tap, area) and piece.ground.far_pixels <= piece.ground.pixels
  }

  var pieces = List<Piece>(), numbers = List.filled(catchments.taps.size, u32(0))
  for y in area.top..area.bottom() {
    invariant every piece in pieces {
      serves(catchments, piece.tap, area) and piece.ground.far_pixels <= piece.ground.pixels
    }

    each_within(catchments.row(y), area.row(y), run => {
      prove covers(area.row(y), run.from) and region_at(catchments.row(y), run.from) == run.region
      edit number = numbers[run.region]
      if number == 0 {
        pieces.push(Piece { tap: run.region })
        number = u32(pieces.size)
      }

      pieces[number - 1].ground.add(run, y, catchments.taps[run.region], reach)
    })
  }

  pieces
}

fn add_campers(campers: u32, pieces: [Piece], edit amounts: [Exact]) {
  proved require every piece in pieces { piece.ground.far_pixels <= piece.ground.pixels }
  claim amounts.sum(amount => amount.all)
    == (old amounts).sum(amount => amount.all) + one_camper * campers

  // Only the pieces' taps get any, and none gets more than there are or loses any.
  claim every tap in 0..amounts.size {
    0
      <= amounts[tap].far - (old amounts)[tap].far
      <= amounts[tap].all - (old amounts)[tap].all
      <= if pieces.any(piece => piece.tap == tap) { one_camper * campers } else { 0 }
  }

  counts = shares.split(one_camper * Int(campers), pieces.map(piece => piece.ground.pixels))
  for i, piece in pieces {
    invariant every tap in 0..amounts.size {
      0
        <= amounts[tap].far - (old amounts)[tap].far
        <= amounts[tap].all - (old amounts)[tap].all
        <= if pieces.any(piece => piece.tap == tap) { counts[..i].sum() } else { 0 }
    }

    edit amount = amounts[piece.tap]
    amount.all += counts[i]
    amount.far += i128(counts[i]) * piece.ground.far_pixels / piece.ground.pixels
  }
}

// Whether some pixel of the area is in the tap's catchment.
pub spec fn serves(catchments: Catchments, tap: Int, area: Rows) -> Bool {
  any y in 0..catchments.grid.height {
    any x in 0..catchments.grid.width { covers(area.row(y), x) and catchments.tap_at(x, y) == tap }
  }
}

// The campers of all the areas that a tap serves a part of.
pub spec fn campers_near(catchments: Catchments, camps: [Camp], tap: Int) -> Int {
  last = camps.last() else return 0
  is_served = catchments.camps.get(camps.size - 1) is some(area) and serves(catchments, tap, area)
  campers_near(catchments, camps[..camps.size - 1], tap) + if is_served { last.campers } else { 0 }
}
