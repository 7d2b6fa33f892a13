// The named places of the Great Basin.
import json { Json }
import ./geometry { Point, point }
import ./ocean

pub table Beach | title: Str {
  tap_point     | "Tap Point"
  goosebump     | "Goosebump Sound"
  suds          | "The Suds"
  flannel       | "Flannel Head"
  towel         | "Towel Bay"
  slipper       | "Slipper Cove"
  talcum        | "Talcum Dunes"
  loofah        | "Loofah Coast"
  bathmat       | "Bathmat Flats"
  kettle        | "Kettle Springs"
  soap_dish     | "Soap Dish Island"
  pumice        | "Pumice Rock"
  sponge        | "Sponge Atoll"
  knees         | "The Knees"
}

Beach is Json

// The buoys that a duck can be launched from. Each lies a little way off its beach.
pub table Buoy | beach: Beach | at: Point {
  west         | :tap_point   | point(205.0, 400.0)
  north        | :flannel     | point(820.0, 125.0)
  east         | :towel       | point(1040.0, 215.0)
  south        | :bathmat     | point(480.0, 635.0)
}

Buoy is Json

// A duck sees a sight if it's this many leagues from it, or fewer, at the start of a day.
pub const sight_range = 36.0

pub table Sight | title: Str           | at: Point {
  plughole      | "the Plughole"       | ocean.plughole
  whales        | "the Whale Road"     | point(640.0, 190.0)
  lightship     | "the Night Light"    | point(330.0, 360.0)
  jellies       | "the Jelly Glow"     | point(650.0, 590.0)
  wreck         | "the Toy Boat"       | point(960.0, 390.0)
  serpent       | "the Shower Serpent" | point(250.0, 215.0)
}
