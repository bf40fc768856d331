// Works out how many campers each tap serves.
import parallel
import ./catchments { Catchments, Ground }
import ./plan { Camp }
import ./runs { Rows, each_within }
import ./shares

pub data Crowd { campers: Int = 0, far_campers: Int = 0 }

// The part of a camping area that one tap serves.
type Piece { tap: u32, ground: Ground = Ground {} }

// Returns each tap's crowd. An area's campers are spread evenly over its pixels in the site.
pub fn expected(catchments: Catchments, camps: [Camp], reach: i128) -> List<Crowd> {
  require camps.size == catchments.camps.size

  // Every camper is counted once.
  claim result.sum(crowd => crowd.campers) == camps.sum(camp => camp.campers)

  var crowds = List.filled(catchments.taps.size, Crowd {})
  camp_pieces = parallel.map(catchments.camps, area => pieces_of(catchments, area, reach))
  for i, camp in camps {
    if camp.campers > 0 { add_campers(camp.campers, camp_pieces[i], edit crowds) }
  }

  crowds
}

// The pieces are in the order that their first pixels are read, which settles ties between shares.
fn pieces_of(catchments: Catchments, area: Rows, reach: i128) -> List<Piece> {
  var pieces = List<Piece>(), numbers = List.filled(catchments.taps.size, u32(0))
  for y in area.top..area.bottom() {
    each_within(catchments.row(y), area.row(y), run => {
      edit number = numbers[run.region]
      if number == 0 {
        pieces.push(Piece { tap: run.region })
        number = u32(pieces.size)
      }

      pieces[number - 1].ground.add(run, y, catchments.taps[run.region], reach)
    })
  }

  pieces
}

fn add_campers(campers: u32, pieces: [Piece], edit crowds: [Crowd]) {
  claim crowds.sum(crowd => crowd.campers) == (old crowds).sum(crowd => crowd.campers) + campers

  counts = shares.split(campers, pieces.map(piece => piece.ground.pixels))
  for i, piece in pieces {
    edit crowd = crowds[piece.tap]
    crowd.campers += counts[i]
    (pixels, far_pixels) = (piece.ground.pixels, piece.ground.far_pixels)
    crowd.far_campers += (counts[i] * far_pixels + pixels / 2) / pixels
  }
}
