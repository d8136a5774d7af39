import json { Json }
import ./camera { Camera, is_seen }
import ./land { Land }
import ./markers { Mark }
import ./wind { Layer, layer_at }

// A mark that told her about a layer, and when.
pub data Sighting is Json { mark: Mark, second: Size }

pub fn Sighting.layer(self) -> Layer { layer_at(@mark.place.height) }

pub spec fn sees_layer_marked(camera: Camera, land: Land, marks: [Mark], layer: Layer) -> Bool {
  opaque

  any mark in marks {
    layer_at(mark.place.height) == layer and is_seen(camera, land, mark)
  }
}
