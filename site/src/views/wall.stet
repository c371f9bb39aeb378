// What's behind the coats: the rails, and the lines that show who can talk to whom.
import ../rules/rack { Rack, Side }
import ../rules/summit { Summit }
import ./floor_plan { PlanPoint, center, rail_top }
import ./furniture { Furniture }

pub view Wall(summit: Summit, rack: Rack) {
  <svg viewBox="0 0 {floor_plan.width} {floor_plan.height}" aria-hidden="true">
    for rail in 0..3 {
      <rect
        class="rail"
        x="14"
        y={rail_top(rail) - 2.0}
        width={floor_plan.width - 28.0}
        height="15"
        rx="4"
      />
    }
    <Furniture summit={summit}/>
    for side in Side.all { <Territory rack={rack} side={side}/> }
    <g class="whispers">
      for i, pair in rack.room.pairs key i {
        <Link from={center(rack.room, pair.0)} to={center(rack.room, pair.1)}/>
      }
    </g>
  </svg>
}

// A pool of color behind each of a side's coats, which runs together wherever two are neighbors.
view Territory(rack: Rack, side: Side) {
  <g class="territory side-{side.name}">
    for peg, coat in rack.coats key peg {
      if coat.ribbon != side { continue }
      point = center(rack.room, peg)
      <circle cx={point.x} cy={point.y} r="72"/>
    }
    for i, pair in rack.room.pairs key i {
      if rack.coats[pair.0].ribbon == side and rack.coats[pair.1].ribbon == side {
        <Link from={center(rack.room, pair.0)} to={center(rack.room, pair.1)}/>
      }
    }
  </g>
}

view Link(from: PlanPoint, to: PlanPoint) {
  <line x1={from.x} y1={from.y} x2={to.x} y2={to.y}/>
}
