// What to buy: the foam, the fabric and the zips.
import icons { Icon }
import extra/data_table { Query, column }
import widgets/toasts
import ../rules/choices { narrowest_roll, widest_roll, widest_seam }
import ../rules/cushion { letter_count }
import ../rules/foam
import ../rules/measures { cm }
import ../rules/order { metres }
import ../rules/roll
import ../state/session
import ./checks { Caution }
import ./fields { CmField }
import ./roll_drawing { RollDrawing }

// There's never more than a row for each cushion, so the tables need no pages.
const one_page = Query { page_size: letter_count }

action copy_order() {
  skip if running

  if await Clipboard.write(order.as_text(session.plan)) {
    toasts.show("The order is copied, ready to paste into an email.", kind: :success)
  } else {
    toasts.show("This browser wouldn't copy it. You can print it instead.", kind: :warning)
  }
}

pub view OrderView() {
  live layout = roll.lay_out(session.plan.cushions, session.plan.fabric)

  (cushions, fabric) = (session.plan.cushions, session.plan.fabric)

  if cushions.is_empty() {
    <p class="empty">"There's nothing to order yet. Add some cushions first."</p>
    return
  }

  <div class="order">
    <section class="panel summary">
      <header>
        <h2>"Your order"</h2>
        <div class="row">
          <button on.click={Window.print()}><Icon name={icons.printer}/>"Print"</button>
          <button class="primary" on.click={copy_order()}>
            <Icon name={icons.clipboard_copy}/>"Copy the order"
          </button>
        </div>
      </header>
      <Caution/>
      <dl class="stats">
        <div>
          <dt>"Foam"</dt>
          <dd>{cushions.size.with_noun("piece", "pieces")}</dd>
          <dd>"{order.litres(cushions)} in all"</dd>
        </div>
        <div>
          <dt>"Fabric"</dt>
          <dd>{metres(@layout.length)}</dd>
          <dd>"from a roll {cm(fabric.roll_width)} cm wide"</dd>
        </div>
        <div>
          <dt>"Zip"</dt>
          <dd>{metres(foam.zip_length(cushions))}</dd>
          <dd>"one long edge of each cover"</dd>
        </div>
      </dl>
    </section>
    <FoamTable/>
    <CoverTable/>
    <section class="panel cutting">
      <h2>"Cutting the fabric"</h2>
      <FabricFields/>
      <RollDrawing layout={@layout} width={fabric.roll_width}/>
      <p>"This allows nothing for matching a pattern, shrinkage or piping."</p>
    </section>
  </div>
}

view FoamTable() {
  var query = one_page
  live columns = [
    column("cushions", "For", cell_class: "wrap"),
    column("quantity", "Pieces"),
    column("length", "Length"),
    column("width", "Width"),
    column("thickness", "Thickness"),
  ]
  live table = data_table.table(
    order.foam_rows(session.plan),
    row => row.cushions,
    @columns,
    @query,
    on.query: @query = value,
  )

  <section class="panel foam">
    <h2>"Foam sizes"</h2>
    <data_table.Table table={@table} label="Foam sizes">
      view cell(row, field) {
        match field {
          "length" => "{cm(row.length)} cm"
          "width" => "{cm(row.width)} cm"
          "thickness" => "{cm(row.thickness)} cm"
          else => "{@table.cell_text(row, field)}"
        }
      }
    </data_table.Table>
    <p>"These are finished sizes. Ask your cutter whether to add a little for a tight cover."</p>
  </section>
}

view CoverTable() {
  var query = one_page
  live columns = [
    column("cushion", "Cushion"),
    column("panels", "Panels, in cm", sortable: false, cell_class: "wrap"),
  ]
  live table = data_table.table(
    order.cover_rows(session.plan),
    row => row.cushion,
    @columns,
    @query,
    on.query: @query = value,
  )

  <section class="panel covers">
    <h2>"Panels to cut"</h2>
    <data_table.Table table={@table} label="Panels to cut"/>
    <p>"Each includes a seam of {cm(session.plan.fabric.seam)} cm all round."</p>
  </section>
}

view FabricFields() {
  fabric = session.plan.fabric

  <div class="fabric-fields">
    <CmField
      label="Roll width"
      mm={fabric.roll_width}
      least={narrowest_roll}
      most={widest_roll}
      on.change={session.change(it => it.fabric.roll_width = value)}
    />
    <CmField
      label="Seam allowance"
      mm={fabric.seam}
      least={0}
      most={widest_seam}
      on.change={session.change(it => it.fabric.seam = value)}
    />
    <label>
      <input
        type="checkbox"
        checked={fabric.has_direction}
        on.change={session.change(it => it.fabric.has_direction = checked)}
      />
      "It has a stripe or a pile, so don't turn any panel"
    </label>
  </div>
}
