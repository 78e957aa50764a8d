// What the technician listed, with every assembly already counted out into its parts.
import ./counting { Holding }

// Each part has one spelling throughout a station, so its name identifies it.
pub data Station { name: Text?, holders: List<Holder> }

pub type HolderId = index of Station.holders

// Somewhere that parts can be found.
pub data Holder { name: Text, kind: Kind, location: Text?, parts: Map<Text, Holding> }

pub type Kind = shelf | machine
