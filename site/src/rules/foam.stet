// The foam to order, in a batch for each size.
import ./cushion { Cushion, Dimensions }

pub data Batch { size: Dimensions, cushions: List<Cushion> }

// A block of foam has no long way round until it's covered, so the longer side is given first.
pub fn cut_size(size: Dimensions) -> Dimensions {
  Dimensions { ..size, length: max(size.length, size.width), width: min(size.length, size.width) }
}

pub fn batches(cushions: [Cushion]) -> List<Batch> {
  cushions.group_by(it => cut_size(it.size)).map((size, alike) => Batch { size, cushions: alike })
}

// In cubic millimetres.
pub fn volume(cushions: [Cushion]) -> Int {
  cushions.sum(it => it.size.length * it.size.width * it.size.thickness)
}

// Each cover has a zip in the seam along one of its longest edges.
pub fn zip_length(cushions: [Cushion]) -> Int { cushions.sum(it => Int(cut_size(it.size).length)) }
