// Works out how many campers each tap serves.
import ./catchments { Catchments }
import ./pixel { Pixel }
import ./plan { Camp }
import ./shares

pub data Crowd { campers: Int = 0, far_campers: Int = 0 }

// A camping area that covers no pixel of the site, and so has nowhere to put its campers.
pub data StrandedCamp { name: Text }

// The part of a camping area that one tap serves.
type Piece { tap: u32, pixels: Size = 0, far_pixels: Size = 0 }

// Returns each tap's crowd. An area's campers are spread evenly over its pixels in the site.
pub fn expected(catchments: Catchments, camps: [Camp], reach: i128) -> List<Crowd> {
  // Every camper is counted once.
  claim if succeeds {
    result.sum(crowd => crowd.campers) == camps.sum(camp => camp.campers)
  }

  var crowds = List.filled(catchments.taps.size, Crowd {})
  for camp in camps {
    pieces = pieces_of(catchments, camp, reach)
    if pieces.is_empty() and camp.campers > 0 { fail StrandedCamp { name: camp.name } }
    if camp.campers > 0 { add_campers(camp.campers, pieces, edit crowds) }
  }

  crowds
}

fn pieces_of(catchments: Catchments, camp: Camp, reach: i128) -> List<Piece> {
  var pieces = Map<u32, Piece>()
  cover = catchments.grid.cover(camp.outline)
  for y in cover.top..cover.bottom() {
    for span in cover.row(y) {
      for x in Int(span.from)..span.to {
        index = y * catchments.grid.width + x
        if not catchments.is_inside[index] { continue }
        tap = catchments.nearest[index]
        edit piece = pieces.get_or_insert(tap, Piece { tap })
        piece.pixels += 1
        piece.far_pixels += Int(catchments.squared_distance(Pixel { x, y }) > reach)
      }
    }
  }

  pieces.values()
}

fn add_campers(campers: u32, pieces: [Piece], edit crowds: [Crowd]) {
  claim crowds.sum(crowd => crowd.campers) == (old crowds).sum(crowd => crowd.campers) + campers

  counts = shares.split(campers, pieces.map(piece => piece.pixels))
  for i, piece in pieces {
    edit crowd = crowds[piece.tap]
    crowd.campers += counts[i]
    crowd.far_campers += (counts[i] * piece.far_pixels + piece.pixels / 2) / piece.pixels
  }
}
