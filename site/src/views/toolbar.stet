// The tools above the two views, and a line on how to use the one that's in hand.
import icons { Icon }
import ../state/offers
import ../state/stages
import ../state/tools { Tool }

pub view Toolbar() {
  <div class="toolbar">
    <div class="segmented" role="group" aria-label="Tools">
      <ToolButton tool={:select}><Icon name={icons.mouse_pointer_2}/>"Move"</ToolButton>
      if stages.stage is :van {
        <ToolButton tool={:draw(:fixture(:seat))}><Icon name={icons.sofa}/>"Seat"</ToolButton>
        <ToolButton tool={:draw(:fixture(:backrest))}>
          <Icon name={icons.panel_top}/>"Backrest"
        </ToolButton>
        <ToolButton tool={:draw(:platform)}><Icon name={icons.bed_double}/>"Platform"</ToolButton>
        <ToolButton tool={:draw(:fixture(:cupboard))}>
          <Icon name={icons.refrigerator}/>"Cupboard"
        </ToolButton>
      } else {
        <ToolButton tool={:draw(:cushion)}>
          <Icon name={icons.square_plus}/>"New cushion"
        </ToolButton>
        <ToolButton tool={:scissors}><Icon name={icons.scissors}/>"Cut"</ToolButton>
      }
    </div>
    <p>
      match tools.tool {
        :select if stages.stage is :van => "Choose something to draw, or drag what's already there."
        :select => "Drag a cushion to move it, or choose one and pull its edges. The other view follows."
        :scissors => "Click on a cushion, near the edge where the scissors should go in."
        :draw(sketch) => {
          "Drag across the floor to draw it, or "
          <button class="link" on.click={tools.add_without_drawing(sketch)}>
            "add one and type its size"
          </button>
          "."
        }
      }
    </p>
    if stages.stage is :cushions {
      <div class="commands">
        <button on.click={offers.ask(:rearrange)}>
          <Icon name={icons.shuffle}/>"Rearrange my cushions"
        </button>
        <button on.click={offers.design(offers.thickness)}>
          <Icon name={icons.wand_sparkles}/>"Design new cushions"
        </button>
      </div>
    }
  </div>
}

view ToolButton(tool: Tool, children: view()) {
  <button aria-pressed={tools.tool == tool} on.click={tools.choose(tool)}>children()</button>
}
