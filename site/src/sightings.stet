// Reading the wind from a marker. These are the words for it:
// - A *reading* is a second at which she's in a layer, or sees it marked.
// - A *sighting* is a reading of the second kind, with the mark that she saw.
// - A *discovery* is the sighting that put a layer on her chart. The Flight lists them.
// - A *correction* is a later sighting that moved a line a long way, since its wind had turned. The
//   WindNotes list them.
// Each discovery and each correction is *ringed* in the view.
import json { Json }
import ./camera { Camera, is_seen }
import ./land { Land }
import ./markers { Mark }
import ./wind { Layer, layer_at }

pub data Sighting is Json { mark: Mark, second: Size }

pub fn Sighting.layer(self) -> Layer { layer_at(@mark.place.height) }

pub spec fn sees_layer_marked(camera: Camera, land: Land, marks: [Mark], layer: Layer) -> Bool {
  opaque

  any mark in marks {
    layer_at(mark.place.height) == layer and is_seen(camera, land, mark)
  }
}

// The first mark that she sees in each `wanted` layer. A line of sight is slow to check, so the
// other layers' marks aren't tried.
pub fn sightings_of(
  wanted: [Layer],
  camera: Camera,
  land: Land,
  marks: [Mark],
  second: Size,
) -> List<Sighting> {
  claim every layer: Layer {
    (any sighting in result { layer_at(sighting.mark.place.height) == layer })
      == (wanted.has(layer) and sees_layer_marked(camera, land, marks, layer))
  }

  claim every sighting in result {
    sighting.second == second
      and is_seen(camera, land, sighting.mark)
      and any mark in marks { identical(mark, sighting.mark) }
  }

  var found = List<Sighting>()
  for mark in marks {
    layer = layer_at(mark.place.height)
    is_sought = wanted.has(layer) and not found.any(sighting => sighting.layer() == layer)
    if is_sought and camera.sees(land, mark) { found.push(Sighting { mark, second }) }
  }

  found
}
