// The pieces of fabric that make a box cover: a top, a bottom and four sides.
import ./choices { Fabric }
import ./cushion { Cushion, Letter }
import ./measures { Length }

// Its measures include the seams. Unless it's turned, its length runs down the roll.
pub data Panel { letter: Letter, length: Int, width: Int, is_pieced: Bool = false }

pub fn Panel.fits(self, fabric: Fabric) -> Bool {
  @width <= fabric.roll_width or (not fabric.has_direction and @length <= fabric.roll_width)
}

pub fn panels(cushion: Cushion, fabric: Fabric) -> List<Panel> {
  claim every panel in result { panel.fits(fabric) and panel.length > 0 and panel.width > 0 }

  size = cushion.size
  faces = [(size.length, size.width), (size.length, size.thickness), (size.width, size.thickness)]
  faces.flat_map(((length, width)) => face(cushion.letter, length, width, fabric).repeat(2))
}

// A face that's too wide for the roll is pieced from equal strips, each with its own seams.
fn face(letter: Letter, length: Length, width: Length, fabric: Fabric) -> List<Panel> {
  claim every panel in result { panel.fits(fabric) and panel.length > 0 and panel.width > 0 }

  // Once the seams are sewn, the pieces still cover the whole face.
  claim every panel in result {
    panel.length - 2 * fabric.seam == length
      and result.size * (panel.width - 2 * fabric.seam) >= width
  }

  claim result.size >= 1

  seams = 2 * fabric.seam
  whole = Panel { letter, length: length + seams, width: width + seams }
  if whole.fits(fabric) { return [whole] }
  count = width.ceil_div(fabric.roll_width - seams)
  List.filled(count, Panel { ..whole, width: width.ceil_div(count) + seams, is_pieced: true })
}
