// The table from the side, to scale, with one ray. It shows where each measurement is taken.
import ../rules/optics
import ../rules/measures { Unit }
import ../rules/setup { Setup }

const tabletop = 128.0

pub view SideView(setup: Setup, unit: Unit) {
  sheet = setup.sheet()
  span = max(setup.eye_distance, sheet.bottom) - sheet.top
  scale = min(135.0 / span, 112.0 / max(setup.eye_height, setup.can_height))
  can_x = 8.0 - sheet.top * scale
  (eye_x, eye_y) = (can_x + setup.eye_distance * scale, tabletop - setup.eye_height * scale)
  ray = optics.bounce(setup, optics.facing(0.0))
  reach = 0.7 * min(ray.top_reach(setup), sheet.bottom - setup.radius())
  (bounce_x, bounce_y) =
    (can_x + ray.at.y * scale, tabletop - ray.place(setup, reach).height * scale)

  <svg viewBox="0 0 208 156" role="img" aria-label="The table from the side">
    <rect class="table" x="0" y={tabletop} width="208" height="7" rx="2"/>
    <rect class="sheet" x="8" y={tabletop - 1.0} width={sheet.height() * scale} height="2.5"/>
    <rect
      class="can"
      x={can_x - setup.radius() * scale}
      y={tabletop - setup.can_height * scale}
      width={setup.can_width * scale}
      height={setup.can_height * scale}
      rx="1.5"
    />
    <line class="ray" x1={eye_x} y1={eye_y} x2={bounce_x} y2={bounce_y}/>
    <line class="ray" x1={bounce_x} y1={bounce_y} x2={bounce_x + reach * scale} y2={tabletop}/>
    <line class="tape" x1={eye_x} y1={eye_y} x2={eye_x} y2={tabletop}/>
    <line class="tape" x1={can_x} y1={tabletop + 12.0} x2={eye_x} y2={tabletop + 12.0}/>
    <ellipse class="sheet" cx={eye_x} cy={eye_y} rx="9" ry="5.5"/>
    <circle class="table" cx={eye_x - 2.0} cy={eye_y + 1.0} r="3.3"/>
    <text x={eye_x + 5.0} y={(eye_y + tabletop) / 2.0 + 7.0}>{unit.show(setup.eye_height)}</text>
    <text x={(can_x + eye_x) / 2.0} y={tabletop + 25.0} text-anchor="middle">
      {unit.show(setup.eye_distance)}
    </text>
  </svg>
}
