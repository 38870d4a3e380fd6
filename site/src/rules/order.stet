// The order, in the rows and the words that go to the foam cutter and the upholsterer.
import fields
import ./covers { Panel }
import ./cushion { Cushion }
import ./foam
import ./measures { cm }
import ./plan { Plan }
import ./review
import ./roll
import ./wording { listed }

// Its measures are in millimetres.
pub data FoamRow { quantity: Int, length: Int, width: Int, thickness: Int, cushions: Text }

pub FoamRow is fields.Fields

pub fn foam_rows(plan: Plan) -> List<FoamRow> {
  foam.batches(plan.cushions).map(batch => FoamRow {
    quantity: batch.cushions.size,
    length: batch.size.length,
    width: batch.size.width,
    thickness: batch.size.thickness,
    cushions: listed(batch.cushions.map(it => it.title())),
  })
}

pub data CoverRow { cushion: Text, panels: Text }

pub CoverRow is fields.Fields

pub fn cover_rows(plan: Plan) -> List<CoverRow> {
  plan.cushions.map(it => CoverRow {
    cushion: it.title(),
    panels: tally(covers.panels(it, plan.fabric)),
  })
}

fn tally(panels: [Panel]) -> Text {
  panels
    .group_by(it => it)
    .map(
      (
        panel,
        alike,
      ) => "{alike.size} of {cm(panel.length)} × {cm(panel.width)}{if panel.is_pieced { " (pieced)" } else { "" }}"
    )
    .join(", ")
}

// An amount to buy is rounded up, to a tenth of a metre.
pub fn metres(mm: Int) -> Text {
  tenths = mm.ceil_div(100)
  "{tenths / 10}.{tenths % 10} m"
}

pub fn litres(cushions: [Cushion]) -> Text {
  foam.volume(cushions).ceil_div(1_000_000).with_noun("litre", "litres")
}

// The whole order, to paste into an email.
pub fn as_text(plan: Plan) -> Text {
  claim result.starts_with("This plan isn't ready") == not review.is_ready(plan)

  fabric = plan.fabric
  var lines = List<Text>()
  if review.warning(plan) is some(warning) { lines += [warning, ""] }
  lines.push("Foam (length × width × thickness)")
  for row in foam_rows(plan) {
    lines.push(
      "{row.quantity} of {cm(row.length)} × {cm(row.width)} × {cm(row.thickness)} cm, for {row.cushions}"
    )
  }

  lines += [
    "",
    "Fabric: {metres(roll.lay_out(plan.cushions, fabric).length)} of a roll {cm(fabric.roll_width)} cm wide",
    "Zip: {metres(foam.zip_length(plan.cushions))}",
    "",
    "Panels to cut, in cm, with {cm(fabric.seam)} cm seams included",
  ]
  (lines + cover_rows(plan).map(row => "{row.cushion}: {row.panels}")).join("\n")
}
